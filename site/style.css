@import "stet/look";

/* The blue is a blueprint's. The other colors each stand for one kind of work. */
@palette { color: #1f5c99; gray: cool }

:root {
  --radius: 6px;
  --keep: light-dark(#18753c, #62d08c);
  --rework: light-dark(#b04e00, #ffac5e);
  --scrap: light-dark(#bb2038, #ff8797);
  --make: var(--primary-text);
}

.keep { --work: var(--keep) }
.rework { --work: var(--rework) }
.scrap { --work: var(--scrap) }
.make { --work: var(--make) }

.me { color: inherit; text-decoration: none; line-height: 1.2; --gap: 0.5rem }
.me small { display: block }
.progress { flex-wrap: nowrap }
.progress progress { flex: none; width: 6rem }
.short-form { max-width: 28rem }

.entrance { max-width: 28rem; padding-top: 10vh }
.entrance hgroup { text-align: center }
.entrance h1 { font-size: 1.25rem }
.entrance .wordmark { display: flex; gap: 0.5rem; align-items: center; justify-content: center; font-size: 2rem; font-weight: 700; color: var(--primary-text) }

.sign-in { width: 100%; margin-inline: auto }
.signed-out { visibility: hidden }
.sign-in-again { width: 26rem; border: 0; background: none; box-shadow: none }
.sign-in-again[open] { display: grid; gap: 1rem }
.sign-in-again > .row { order: -1 }
.sign-in-again::backdrop { background: var(--background) }
fieldset[name=code] { display: contents }

/* A mark looks like the yellow paint that it's written in. */
.mark { display: inline-block; padding: 0.05em 0.5em; border: 1px solid #d9ab12; border-radius: 3px; background: #ffdc5e; color: #2b2300; font-family: ui-monospace, monospace; font-weight: 700; text-decoration: none; white-space: nowrap }
.mark.placeholder { border: 1px dashed var(--muted-foreground); background: none; color: var(--muted-foreground) }
.turned { margin-inline-start: 0.4rem }

dialog.roomy { width: 46rem }
.part-fields { display: grid; grid-template-columns: 2fr 1.4fr 1fr 0.8fr; gap: 1rem }
.count { max-width: 10rem; font-size: 1.25rem }
.lot { display: grid; grid-template-columns: minmax(0, 1fr) auto; gap: 0.5rem; align-items: center; padding: 0.5rem 0.75rem 0.75rem; border: 1px solid var(--border); border-radius: var(--radius) }
.lot .row { grid-column: 1 / -1; align-items: end }
.lot .how-many, .lot .start { width: 7rem }
.one-line { overflow: hidden; text-overflow: ellipsis }
.sheet { height: 14rem; field-sizing: fixed; font-family: ui-monospace, monospace }
.preview { display: grid; gap: 0.75rem; place-items: center; min-height: 8.5rem; padding: 1rem 0.5rem; border-radius: var(--radius); background: var(--muted) }

.job-panel { display: grid; grid-template-columns: minmax(0, 1fr); gap: 1.75rem }
.job-panel > section { display: grid; grid-template-columns: minmax(0, 1fr); gap: 0.75rem }
.job-panel > .alert { max-width: none; overflow-wrap: anywhere }

.totals { display: grid; grid-template-columns: repeat(4, 1fr); gap: 0.75rem; margin: 0 }
.totals > div { padding: 0.75rem 1rem; border-radius: var(--radius); background: color-mix(in srgb, var(--work) 9%, var(--card)) }
.totals dt { color: var(--work); font-weight: 600 }
.totals dd { margin: 0; color: var(--muted-foreground) }
.totals dt + dd { color: var(--work); font-size: 2rem; font-weight: 700; line-height: 1.2 }

.batches { display: grid; grid-template-columns: repeat(auto-fill, minmax(min(28rem, 100%), 1fr)); gap: 1rem }
.batch { align-content: start; break-inside: avoid }
.batch h3 { font-size: 1.125rem }
.steps { display: grid; gap: 0.25rem; margin: 0; padding-inline-start: 1.25rem; list-style: decimal }

.holes { max-width: 18rem; padding-block: 0.25rem }
.figure { color: var(--work); font-weight: 700 }
.figure.zero { color: var(--muted-foreground); font-weight: 400 }

/* On a phone's card, a mark's parts get the whole width. */
td:has(.matching-parts) { flex-basis: 100% }
.matching-parts { margin: 0; padding: 0.25rem 0; list-style: none; overflow-wrap: anywhere }
.matching-parts li { padding-inline-start: 1em; text-indent: -1em }

del { color: var(--muted-foreground) }
ins { font-weight: 700; text-decoration: none }
.changes td { padding-block: 0.4rem }

.revisions { display: flex; gap: 0.75rem; overflow-x: auto; padding: 2px }
.revisions a { display: grid; flex: 0 0 17rem; align-content: start; gap: 0.2rem; padding: 0.75rem 1rem; border: 1px solid var(--border); border-radius: var(--radius); background: var(--card); color: inherit; text-decoration: none; overflow-wrap: anywhere }
.revisions a[aria-current] { border-color: var(--primary-text); box-shadow: 0 0 0 1px var(--primary-text) }

@media (max-width: 40rem) {
  .totals { grid-template-columns: 1fr 1fr }
  .part-fields { grid-template-columns: 1fr 1fr }
}
