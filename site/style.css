@import "stet/look";

/* Brass, for a workshop after dark. The build works out the page's other colors from it. */
@palette { color: #e0a94a; gray: warm }

:root {
  --wet: #bfe6ff;
  --wet-soft: #12324a;
  --font-heading: "Iowan Old Style", "Palatino Linotype", Palatino, "Book Antiqua", Georgia, serif;
}

.brand { font-family: var(--font-heading); font-size: 1.15rem }
h2, .book-title { font-family: var(--font-heading) }
main section { border-color: var(--border) }
main section h2 { font-size: 1.2rem }
.alert { max-width: none }
.catching-up { position: fixed; z-index: 20; inset: 4rem 0 auto; width: fit-content; margin: 0 auto; padding: .3rem .9rem; border: 1px solid var(--primary); border-radius: 1rem; background: var(--popover); pointer-events: none }
.me { display: flex; align-items: center; gap: .5rem; color: inherit; text-decoration: none }

/* A tablet has little room for the bar on top, or for a table of seven columns. */
@media (48rem < width < 62rem) {
  .shell > header nav svg, .me .wide-only { display: none }
  td.wrap:not(:first-child) { min-width: 0 }
}

main.doorway { padding-block-start: 10vh }
.sign-in button { width: 100% }
.sign-in a { justify-self: center }
.sign-in { width: 100%; max-width: 25rem; margin-inline: auto }
.sign-in hgroup, .sign-in > small { text-align: center }
.sign-in hgroup svg {
  width: 2.75rem;
  height: 2.75rem;
  margin: 0 auto .5rem;
  color: var(--primary-text);
  filter: drop-shadow(0 0 .75rem var(--primary));
}
.signed-out { visibility: hidden }
.sign-in-again { width: 26rem; border: 0; background: none; box-shadow: none }
.sign-in-again[open] { display: grid; gap: 1rem }
.sign-in-again > .row { order: -1 }
.sign-in-again::backdrop { background: var(--background) }

/* ## Cloths */

.cloth-oxblood { --cloth: #f0616d }
.cloth-rust { --cloth: #f58a4b }
.cloth-ochre { --cloth: #e8bd45 }
.cloth-moss { --cloth: #8cc760 }
.cloth-teal { --cloth: #3ccbc0 }
.cloth-indigo { --cloth: #7d93ff }
.cloth-plum { --cloth: #d27ce6 }
.cloth-slate { --cloth: #a2b6c8 }

.swatch {
  display: inline-block;
  flex: none;
  width: .55rem;
  height: 1.6em;
  border-radius: .15rem;
  background: var(--cloth);
  box-shadow: 0 0 .6rem color-mix(in srgb, var(--cloth) 60%, transparent);
}
.book-title { font-size: 1.05em; font-weight: 600; overflow-wrap: anywhere }
.badge.wet { background: var(--wet-soft); color: var(--wet) }
.time-left { font-variant-numeric: tabular-nums; white-space: nowrap }

/* ## Dialogs */

dialog:not(.confirm, .sign-in-again) { width: 32rem }
dialog h2 { font-size: 1.3rem; overflow-wrap: anywhere }
#work-heading { outline: none; scroll-margin-block: 2rem }
.overtaken ~ .form-error { display: none } /* The server's refusal would say the same. */
.choices { display: grid; grid-template-columns: repeat(auto-fit, minmax(min(11rem, 100%), 1fr)); gap: .5rem }
.choices > label { margin: 0; padding: .55rem .7rem; border: 1px solid var(--border); border-radius: var(--radius); cursor: pointer }
.choices > label:has(:checked) { border-color: var(--primary); background: var(--selected) }
.choices > .field-error { grid-column: 1 / -1 }
.choices.short { grid-template-columns: repeat(auto-fit, minmax(7.5rem, 1fr)) }
.choices.long { grid-template-columns: minmax(0, 1fr) }
.choices.long > label { display: flex; align-items: center; gap: .7rem }
.choices.long > label > div { display: grid; flex: 1 }
.latest-pressing { display: flex; align-items: center; gap: .7rem; padding: .55rem .7rem; border-radius: var(--radius); background: var(--accent) }
.latest-pressing > div { display: grid; flex: 1; overflow-wrap: anywhere }
.pair { display: grid; grid-template-columns: 1fr 1fr; align-items: start; gap: .75rem }
.cloths { display: flex; flex-flow: row wrap; gap: .6rem }
.cloths input { appearance: none; width: 1.7rem; height: 1.7rem; border: 0; border-radius: .35rem; background: var(--cloth); cursor: pointer }
.cloths input:checked { box-shadow: 0 0 0 2px var(--popover), 0 0 0 4px var(--foreground) }

/* "More below" sticks to the foot of a dialog until its buttons scroll into view and cover it.
   It can't leave its track, which takes up no room and reaches up past the top of any dialog, since
   the whole of a form may be out of view. */
dialog:has(.more-below) { scroll-padding-block-end: 3rem }
dialog form:has(> .more-below-track) { --form-gap: 1.25rem; display: flex; flex-direction: column; gap: var(--form-gap) }
.more-below-track {
  --reach: 500rem;
  display: grid;
  align-items: end;
  height: calc(var(--reach) + 2.5rem);
  margin-block: calc(-1 * var(--reach)) calc(-2.5rem - var(--form-gap));
  pointer-events: none;
}
.more-below {
  position: sticky;
  z-index: 1;
  bottom: -1.5rem;
  display: flex;
  align-items: center;
  justify-content: center;
  gap: .35rem;
  max-width: none;
  height: 2.5rem;
  margin: 0;
  border-block-start: 1px solid var(--primary);
  background: var(--popover);
  color: var(--primary-text);
  font-weight: 600;
  pointer-events: auto;
}
.more-below-track + footer { position: relative; z-index: 2; margin-block-start: 0; background: var(--popover) }
@media print {
  .more-below-track { display: none }
}

/* ## The panel */

.presses { display: grid; grid-template-columns: repeat(auto-fill, minmax(min(16rem, 100%), 1fr)); align-items: start; gap: 1rem }

.press-card { display: grid; grid-template-columns: minmax(0, 1fr); gap: .75rem; padding: .85rem }
.press-card > :not(dialog) { margin: 0 }
.press-card.loose { border-color: var(--warning-mark) }
.press-card > header { display: grid; align-content: start; gap: .15rem }
.press-card h2 { font-size: 1.2rem; overflow-wrap: anywhere }
/* A press that an earlier release saved can have a name with no width. */
.press-link { display: inline-block; min-width: 1.5rem }
.press-card h2 a { color: inherit; text-decoration: none }
.press-card h2 a:hover { text-decoration: underline }
.press-state { color: var(--muted-foreground); font-size: .82rem; overflow-wrap: anywhere }
.press-state .status { vertical-align: bottom }
.press-controls { display: flex; flex-wrap: wrap; align-content: start; gap: .35rem .1rem }
.press-controls > button { flex: 1 1 auto }
.press-controls > .main { flex-basis: 100% }

/* ## One press */

.press-page .press-card h2 { display: none }
.press-page { display: grid; align-items: start; gap: 2rem }
@media (min-width: 52rem) {
  .press-page { grid-template-columns: 19rem minmax(0, 1fr) }
}

/* ## One book */

.book-heading { display: flex; align-items: center; gap: .7rem; overflow-wrap: anywhere }
.book-heading .swatch { height: 1.1em }
/* A row takes padding only as a card, on a phone, where its highlight would touch its text. */
.pressings tbody tr { padding-inline: .75rem }
@media print {
  .actions { display: none }
}

/* ## Lists of books */

.book-link { display: inline-flex; align-items: center; gap: .6rem; vertical-align: middle }
.your-books { flex-basis: 22rem }
a.book-title { color: inherit; text-decoration: none }
a.book-title:hover { text-decoration: underline }

/* ## Warping */

.tallies > * { max-width: 34rem }
