@import "stet/look";

/* The blue of the tarpaulins that cover damaged roofs. */
@palette { color: #1763a6; gray: warm }

:root {
  --font-size: 15px;
  --font-heading: "Iowan Old Style", Charter, Georgia, serif;
  --fits: light-dark(#1a7a50, #4cc38a);
  --held: light-dark(#e09b1a, #f0b44c);
}

/* Layout */
h1, hgroup { overflow-wrap: anywhere }
.account-link { color: inherit; text-decoration: none; flex-wrap: nowrap; --gap: 0.5rem }
.narrow-form { width: 100%; max-width: 42rem; margin-inline: auto }
.pair { display: grid; grid-template-columns: repeat(auto-fit, minmax(15rem, 1fr)); gap: 1rem; align-items: start }
.with-aside { display: grid; gap: 1rem; align-items: start; grid-template-columns: minmax(0, 1fr) }
@media (min-width: 56rem) { .with-aside { grid-template-columns: minmax(0, 1fr) 21rem } }
.card > h2 { display: flex; align-items: center; gap: 0.5rem }
.card > h2 > svg { color: var(--primary-text) }
.flow > .stats, .flow > .fund { margin-block: 1.5rem }

/* An offer */
.next-step { display: flex; flex-wrap: wrap; align-items: center; justify-content: space-between; gap: 0.75rem 1.5rem; border-color: color-mix(in srgb, var(--primary) 30%, var(--card)); background: color-mix(in srgb, var(--primary) 7%, var(--card)) }
.next-step > p { flex: 1 1 22rem; margin: 0; font-size: 1.05rem }
.actions { --gap: 0.5rem }
.facts { display: grid; grid-template-columns: auto 1fr; align-items: baseline; gap: 0.4rem 1rem; overflow-wrap: anywhere }
.facts dt { color: var(--muted-foreground); font-weight: normal }
.facts dd { margin: 0 }
.uploads:empty { display: none }
.written { white-space: pre-wrap; overflow-wrap: anywhere }
blockquote.written { margin: 0.4rem 0 0; padding: 0.5rem 0.75rem; width: fit-content; border: 0; border-radius: var(--radius); background: var(--muted); color: inherit }

/* Histories */
.timeline { list-style: none; margin: 0; padding: 0; overflow-wrap: anywhere }
.timeline p { margin: 0 }
.byline { --gap: 0.5rem; margin-top: 0.15rem }
.timeline > li { position: relative; margin: 0 0 0 0.3rem; padding: 0 0 1rem 1.25rem; border-left: 2px solid var(--border) }
.timeline > li:last-child { border-color: transparent; padding-bottom: 0 }
.timeline > li::before { content: ""; position: absolute; left: -6px; top: 0.35rem; width: 10px; height: 10px; border-radius: 50%; background: var(--primary) }
.timeline > .is-message::before { background: var(--muted-foreground) }

/* Tables of offers */
.two-lines { display: grid; justify-items: start; gap: 0.1rem }
.two-lines > small { color: var(--muted-foreground); font-weight: normal }
a.property { color: inherit; font-weight: 600; text-decoration: none; overflow-wrap: anywhere }
a.property:hover { text-decoration: underline }
.ranked-offer { display: flex; align-items: center; gap: 0.75rem }
.place { flex: none; display: grid; place-items: center; min-width: 1.9rem; height: 1.9rem; border-radius: 999px; font-weight: 600; background: var(--muted); color: var(--muted-foreground) }
.place.fits { background: var(--fits); color: var(--background) }
.checked-cost > small { white-space: normal }
td .actions { flex-wrap: nowrap; justify-content: end }
@media (min-width: 48rem) {
  td .two-lines { padding-block: 0.25rem }
  .checked-cost { justify-items: end }
  tr:has(.place.fits) { --row-background: color-mix(in srgb, var(--fits) 6%, var(--card)) }
}

/* A tablet has no room for everything, and the buttons matter most. */
@media (min-width: 40rem) and (max-width: 68rem) {
  .ranking :is(th, td):nth-child(2), .account-link > .wide-only { display: none }
  .ranking th, .ranking th *, .agreements :is(.lodging, .tonight) { white-space: normal }
}

/* An officer's six links need the room that their icons take, and then the app's name. */
@media (min-width: 48rem) and (max-width: 68rem) { .office-links svg { display: none } }
@media (min-width: 48rem) and (max-width: 54rem) { header:has(.office-links) .brand { display: none } }

/* Dialogs */
dialog.decision { width: 32rem; overflow-wrap: anywhere }
dialog.decision p { margin: 0 }
.same-address { display: block }
.same-address > ul { margin: 0.5rem 0 0 }

/* Signing in */
.sign-in { width: 100%; max-width: 24rem; margin-inline: auto }
.sign-in button { width: 100% }
.signed-out { visibility: hidden }
.sign-in-again { width: 26rem; border: 0; background: none; box-shadow: none }
.sign-in-again[open] { display: grid; gap: 1rem }
.sign-in-again > .row { order: -1 }
.sign-in-again::backdrop { background: var(--background) }
fieldset[name=code] { display: contents }
