@import "stet/look";

/* The build works out the page's colors from this one, the green of a well-cured pod. */
@palette { color: #3d6b2c; gray: warm }

:root {
  --radius: 0.375rem;
  --font-heading: "Iowan Old Style", "Palatino Linotype", Palatino, Georgia, "Liberation Serif", serif;
}

/* The frame */
.brand { font-family: var(--font-heading); font-size: 1.25rem }
.whoami { display: flex; align-items: center; gap: 0.5rem; color: inherit; line-height: 1.15; text-decoration: none }
.whoami small { display: block; color: var(--muted-foreground) }
.refusal { margin-block: 3rem }
.short-form { max-width: 26rem }

.pair { display: grid; grid-template-columns: 1fr 1fr; gap: 1rem; align-items: start }
@media print { .screen-only { display: none !important } }

/* Pods and lots */
.pod { width: 1.75rem; height: 1.75rem; flex: none; overflow: visible }
.pods { display: inline-flex; align-items: center; gap: 0.5rem; vertical-align: middle }
.pods small { display: block; color: var(--muted-foreground) }
.lot-number { font-family: var(--font-heading); font-size: 1.1rem; font-weight: 700 }

.ordered-lot { display: grid; flex: 1; grid-template-columns: 2.5rem 3fr 2fr 5rem auto; align-items: center; gap: 0.25rem 1rem }
.ordered-lot .weight { text-align: end }

/* How far a sale has got */
.progress { display: flex; gap: 0.25rem; margin: 0; padding: 0; list-style: none; font-size: 0.8rem }
.progress li { min-width: 5.5rem; padding-top: 0.3rem; border-top: 4px solid var(--border); color: var(--muted-foreground) }
.progress li:has(~ [aria-current]), .progress [aria-current] { border-color: var(--primary) }
.progress [aria-current] { color: var(--foreground); font-weight: 600 }

/* Signing in */
.sign-in { width: 100%; max-width: 24rem; margin-inline: auto }
.signed-out { visibility: hidden }
.sign-in-again { width: 26rem; border: 0; background: none; box-shadow: none }
.sign-in-again[open] { display: grid; gap: 1rem }
.sign-in-again > .row { order: -1 }
.sign-in-again::backdrop { background: var(--background) }
fieldset[name=code] { display: contents }
