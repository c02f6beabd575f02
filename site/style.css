@import "stet/look";

/* The build works out the page's colors from this one, the green of a well-cured pod. */
@palette { color: #3d6b2c; gray: warm }

:root {
  --radius: 0.375rem;
  --font-heading: "Iowan Old Style", "Palatino Linotype", Palatino, Georgia, "Liberation Serif", serif;
}

/* The frame */
.brand { font-family: var(--font-heading); font-size: 1.25rem }
.whoami { display: flex; align-items: center; gap: 0.5rem; color: inherit; line-height: 1.15; text-decoration: none }
.whoami small { display: block; color: var(--muted-foreground) }
.short-form { max-width: 26rem }

/* Signing in */
.sign-in { width: 100%; max-width: 24rem; margin-inline: auto }
.signed-out { visibility: hidden }
.sign-in-again { width: 26rem; border: 0; background: none; box-shadow: none }
.sign-in-again[open] { display: grid; gap: 1rem }
.sign-in-again > .row { order: -1 }
.sign-in-again::backdrop { background: var(--background) }
fieldset[name=code] { display: contents }
