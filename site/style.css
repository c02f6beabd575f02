@import "stet/look";

/* The build works out the page's colors from this one, the green of a well-cured pod. */
@palette { color: #3d6b2c; gray: warm }

:root {
  --radius: 0.375rem;
  --font-size: 0.9375rem;
  --paper: light-dark(#fffdf4, #22211b);
  --rule: light-dark(#c5d6e0, #39444b);
  --margin-rule: light-dark(#dd9c93, #7c4a44);
  --stamp: light-dark(#6b3fa0, #c3a3f0);
  --ink: light-dark(#1f3d8f, #a9c1ff);
  --font-heading: "Iowan Old Style", "Palatino Linotype", Palatino, Georgia, "Liberation Serif", serif;
}

/* The frame */
.brand { font-family: var(--font-heading); font-size: 1.25rem }
.whoami { display: flex; align-items: center; gap: 0.5rem; color: inherit; line-height: 1.15; text-decoration: none }
.whoami small { display: block; color: var(--muted-foreground) }
.whoami .wide-only { max-width: 20vw; overflow: hidden; text-overflow: ellipsis; white-space: nowrap }
hgroup { overflow-wrap: anywhere }
.refusal { margin-block: 3rem }
.short-form { max-width: 26rem }
.trial { max-width: none; margin: 0; padding: 0.35rem 1rem; background: #a23327; color: #fff; font-weight: 600; text-align: center }

.pair { display: grid; grid-template-columns: 1fr 1fr; gap: 1rem; align-items: start }
@media print {
  .screen-only, .shell > header { display: none !important }
  :root .paper { padding: 0; border: 0; box-shadow: none; font-size: 0.85rem }

  /* What's fixed is repeated on every sheet, and so is padding that's cloned. */
  .trial { position: fixed; inset: 0 0 auto; z-index: 100; border: 2px solid; background: none; color: #000 }
  .trial ~ div:has(main, .refusal) { padding-top: 3rem; box-decoration-break: clone }
}

/* The list of sales */
.sale-cards { display: grid; grid-template-columns: repeat(auto-fit, minmax(min(26rem, 100%), 1fr)); gap: 1.25rem }
.sale-cards:empty { display: none }
.sale-card { display: grid; gap: 1.25rem; background: var(--paper) }
.sale-card h2 { font-family: var(--font-heading); font-size: 1.4rem }
.sale-card h2 a { color: inherit; text-decoration: none }
.sale-card .progress li { flex: 1 }
.sample-offer > * { margin: 0 }
.sample-offer { width: 100%; max-width: 32rem; margin-inline: auto }

/* The parts of a sale */
.parts { display: flex; gap: 1.5rem; border-bottom: 1px solid var(--border) }
.parts a { margin-bottom: -1px; padding-block: 0.5rem; border-bottom: 2px solid transparent; color: var(--muted-foreground); text-decoration: none }
.parts a:is(:hover, [aria-current]) { color: var(--foreground) }
.parts a[aria-current] { border-color: var(--primary); font-weight: 600 }

/* Pods and lots */
.pod { width: 1.75rem; height: 1.75rem; flex: none; overflow: visible }
.pods { display: inline-flex; align-items: center; gap: 0.5rem; vertical-align: middle }
.pods small { display: block; color: var(--muted-foreground) }
.lot-number { font-family: var(--font-heading); font-size: 1.1rem; font-weight: 700 }

.ordered-lot { display: grid; flex: 1; grid-template-columns: 2.5rem 3fr 2fr 5rem auto; align-items: center; gap: 0.25rem 1rem }
.ordered-lot .weight { text-align: end }
.order.fixed { padding: 0; list-style: none }
.order.fixed li { margin: 0; padding-block: 0.6rem; border-top: 1px solid var(--border) }

/* Ruled paper, for the tender form and whatever else is printed */
.paper { position: relative; display: grid; gap: 1.25rem; grid-template-columns: minmax(0, 1fr); padding: clamp(0.75rem, 3vw, 2rem); border: 1px solid var(--border); border-radius: 2px; background: var(--paper); box-shadow: 0 1px 2px #0001, 0 8px 24px -12px #0003 }
.paper > *, .kept-draft > * { margin-block: 0 }
.kept-draft:not([hidden]) { display: contents }
.letterhead { padding-bottom: 0.75rem; border-bottom: 3px double var(--foreground); text-align: center }
.letterhead p, .eyebrow { font-size: 0.75rem; letter-spacing: 0.14em; text-transform: uppercase }
.letterhead p { max-width: none }
.letterhead h2 { font-family: var(--font-heading); font-size: 1.6rem }
.paper .print { position: absolute; inset: 1.5rem 2rem auto auto }
.small-print { color: var(--muted-foreground); font-size: 0.85rem }
.ledger, .ledger tr { --row-background: var(--paper); --border: var(--rule) }
.ledger th { background: var(--paper) }

/* A ledger is never wider than its paper. Its words wrap to make room, and its figures don't. */
.ledger table { width: 100%; min-width: 0; table-layout: auto }
.ledger td { white-space: nowrap }
.ledger th { white-space: normal }
.ledger :is(.pods, .verdict, .name, .field-error) { white-space: normal; overflow-wrap: anywhere }
.name small { display: block }
.paper .columns { --gap: 1.5rem 3rem; --column-width: 27rem }
@media (width >= 40rem) {
  .ledger td:has(.pods) { width: 26% }
  .ledger td:has(.verdict) { width: 38% }
  .tender .ledger td { height: 3.4rem }
  .tender .ledger td:has(.pods) { width: 40% }
  .ledger:has(.lot-number) tr > :first-child { border-inline-end: 3px double var(--margin-rule) }
  .verdict { min-width: 10em }
  .name { display: block; min-width: 6em }
}

/* On a tablet a ledger is ruled more closely. Up to 48rem its rows are cards. */
@media screen and (48rem < width < 62rem) {
  .ledger :is(th, td) { padding-inline: 0.4rem }
  .ledger tr > :first-child { padding-inline-start: 0 }
  .ledger tr > :last-child { padding-inline-end: 0 }
}

/* The tender form, on which what's typed looks like ink */
form.tender { display: grid; grid-template-columns: minmax(0, 1fr) 19rem; align-items: start; gap: 1.5rem; max-width: none }
.tender aside { position: sticky; top: 4.5rem }
@media screen and (width >= 62rem) { .tender aside { max-height: calc(100dvh - 5.5rem); overflow-y: auto } }
.tender aside button { width: 100% }
.tender input { border-width: 0 0 1px; border-radius: 0; background: color-mix(in srgb, var(--ink) 6%, transparent); box-shadow: none; color: var(--ink); font-family: var(--font-heading); font-size: 1.2rem; font-style: italic }
.size-ceilings { display: grid; grid-template-columns: repeat(auto-fill, minmax(7.25rem, 1fr)); align-items: start; gap: 0.75rem 1rem }
.size-ceilings input { min-width: 0 }
.tools { display: grid; grid-template-columns: repeat(auto-fit, minmax(9.5rem, 1fr)); align-items: start; gap: 0.75rem 1rem; padding-top: 1rem; border-top: 1px solid var(--rule) }
.tools .row { grid-column: 1 / -1 }
.tools input { min-width: 0 }
.shown-note { color: var(--muted-foreground) }
.shown-note p { margin: 0 }
.shown-note:not(:has(p)) { margin-top: -1.25rem }
.tender td input { width: 6.5rem; text-align: end }
.cost { display: inline-grid; min-width: 7.25rem; line-height: 1.2 }
.standing h2 { display: flex; align-items: center; gap: 0.4rem; margin-bottom: 0.25rem; font-size: 1.05rem }
.standing p, .outlook dt { color: var(--muted-foreground) }
.outlook { display: block; margin: 0; border-top: 1px solid var(--border) }
.outlook dt { margin-top: 0.75rem }
.outlook dd { margin: 0; font-weight: 600 }
.gauges { display: grid; grid-template-columns: repeat(auto-fit, minmax(14rem, 1fr)); gap: 0.75rem 2rem }
.gauge { display: grid; grid-template-columns: 1fr auto; gap: 0.25rem; font-size: 0.9rem }
.gauge .track { grid-column: 1 / -1; height: 0.5rem; border-radius: 1rem; background: var(--border) }
.gauge .track div { height: 100%; border-radius: inherit; background: var(--primary); print-color-adjust: exact; transition: width 0.2s }
.glance { display: none }
@media (width < 62rem) {
  form.tender { display: flex; flex-direction: column; align-items: stretch }
  .shell:has(.glance) > header { position: relative }
  .glance { position: sticky; top: var(--pan); z-index: 5; display: grid; margin-bottom: -1.5rem; padding: 0.4rem 0.75rem; border: 1px solid var(--border); background: var(--paper); box-shadow: 0 2px 6px #0002; line-height: 1.3 }

  /* A field is scrolled clear of that, and of the button and the tabs at the foot. */
  :root:has(.glance) { scroll-padding-block: 5rem 8rem }
}

/* The slip and its stamp */
.particulars { display: flex; overflow-wrap: anywhere; flex-wrap: wrap; align-items: center; justify-content: space-between; gap: 1rem 2rem }
.headline { margin-block: 0.25rem; font-family: var(--font-heading); font-size: 1.6rem; line-height: 1.2 }
.ink { color: var(--ink); font-family: var(--font-heading); font-size: 1.1rem; font-style: italic }
.verdict { display: grid; max-width: 26rem; padding: 0.25rem 0.75rem 0.25rem 0 }
.verdict span { color: var(--muted-foreground) }
.stamp { display: grid; margin: 0.5rem 1rem; padding: 0.4rem 1rem; border: 4px double; border-radius: 0.5rem; color: var(--stamp); font-size: 0.7rem; font-weight: 700; letter-spacing: 0.08em; text-align: center; text-transform: uppercase; rotate: -6deg; opacity: 0.85 }
.stamp strong { margin-block: 0.2rem; border-block: 1px solid; font-family: var(--font-heading); font-size: 1.7rem; letter-spacing: 0.16em; line-height: 1.2 }

/* Offering an unsold lot again */
.again { margin: 0.35rem 0 0.25rem 2.25rem; white-space: normal; overflow-wrap: anywhere }
.offered-goods { display: flex; align-items: center; gap: 1rem }
.offered-goods strong { flex: none }
.offered-goods .pods, .sale-choices span { overflow-wrap: anywhere }
.sale-choices label small { display: block; color: var(--muted-foreground) }

/* The secretary's box of sealed forms */
.tender-box { display: grid; justify-items: center; gap: 1rem; padding-block: 3rem; text-align: center }
.tender-box > * { margin: 0 }
.tender-box h2 { font-family: var(--font-heading); font-size: 1.6rem }
.tender-box p { max-width: 30rem }
.seal { display: grid; place-items: center; width: 4.5rem; height: 4.5rem; border-radius: 48% 52% 47% 53%; outline: 1px solid #fff6; outline-offset: -0.55rem; background: #a23327; color: #fff; font-size: 1.5rem; box-shadow: 0 2px 4px #0004 }

/* How far a sale has got */
.progress { display: flex; gap: 0.25rem; margin: 0; padding: 0; list-style: none; font-size: 0.8rem }
.progress li { min-width: 5.5rem; padding-top: 0.3rem; border-top: 4px solid var(--border); color: var(--muted-foreground) }
.progress li:has(~ [aria-current]), .progress [aria-current] { border-color: var(--primary) }
.progress [aria-current] { color: var(--foreground); font-weight: 600 }

/* The rules of sale */
.rules { display: grid; gap: 0.75rem; padding-inline-start: 1.5rem; font-size: 1rem }
.rules ::marker { font-family: var(--font-heading); font-weight: 700 }
.example { padding-inline-start: 1rem; border-inline-start: 3px double var(--margin-rule) }

/* Signing in */
.welcome { display: grid; grid-template-columns: repeat(auto-fit, minmax(min(22rem, 100%), 1fr)); align-content: center; align-items: center; gap: 2rem 4rem; max-width: 62rem; min-height: 100dvh; margin-inline: auto; padding: 1.5rem }
.welcome h1 { font-size: clamp(2rem, 5vw, 2.9rem); line-height: 1.1 }
.welcome h1 + p { font-size: 1.1rem }
.specimens .pod { display: inline-block; width: 4rem; height: 4rem }
.sign-in { width: 100%; max-width: 24rem; margin-inline: auto }
.signed-out { visibility: hidden }
.sign-in-again { width: 26rem; border: 0; background: none; box-shadow: none }
.sign-in-again[open] { display: grid; gap: 1rem }
.sign-in-again > .row { order: -1 }
.sign-in-again::backdrop { background: var(--background) }

/* On a phone each row of a ledger is a card, headed by its lot and pods. */
@media screen and (width < 40rem) {
  .paper .print { position: static; order: 1 }
  .ledger tbody tr { position: relative; display: grid; grid-template-columns: repeat(3, minmax(min-content, 1fr)); align-items: start; gap: 0.35rem 0.5rem }
  .ledger tbody tr:has(.lot-number) { padding-inline-start: 2.25rem }
  .ledger tr::before, .ledger tr::after, .ledger td:empty { display: none }
  .ledger td { display: block; grid-column: auto; padding: 0; white-space: normal; overflow-wrap: normal }
  .ledger td::before { position: static; display: block; float: none; width: auto; margin: 0 }
  .ledger td:has(.lot-number) { position: absolute; inset: 0.7rem auto auto 0; width: 2rem }
  .ledger td:has(.pods, .verdict, button, .name small), .ledger td:only-child { grid-column: 1 / -1 }
  .ledger td:has(.lot-number, .pods, .verdict, .cost, button)::before { display: none }
  .ledger td:has(.verdict) { order: 1 }
  .accounts .ledger td:first-child { grid-column: 1 / -1 }

  .tender .ledger tbody tr { grid-template-columns: minmax(0, 1fr) 7rem }
  .tender .ledger td:has(.pods) { grid-area: 2 / 1 / span 2 }
  .tender .ledger td:has(.weight) { grid-area: 1 / 1; padding-inline-start: 2.25rem; font-weight: 600 }
  .tender .ledger td:has(.weight)::before { display: none }
  .tender .ledger td:has(input) { grid-area: 1 / 2 / span 2 }
  .tender .ledger td:last-child { grid-area: 3 / 2; text-align: end }
  .tender td input { width: 100% }
  .cost { min-width: 0 }
  .tender.pins-button button.primary { position: fixed; inset: auto 1rem 4.25rem; width: auto; box-shadow: 0 2px 12px #0005 }

  .ordered-lot { grid-template-columns: 1.75rem minmax(0, 1fr) auto; column-gap: 0.5rem }
  .ordered-lot .grower { grid-area: 2 / 2 }
  .ordered-lot button { grid-area: 2 / 3 }
}
