@import "stet/look";

/* Brass, for a workshop after dark. The build works out the page's other colors from it. */
@palette { color: #e0a94a; gray: warm }

:root {
  --font-heading: "Iowan Old Style", "Palatino Linotype", Palatino, "Book Antiqua", Georgia, serif;
}

.brand { font-family: var(--font-heading); font-size: 1.15rem }
.brand svg { color: var(--primary-text) }
.me { display: flex; align-items: center; gap: .5rem; color: inherit; text-decoration: none }

.doorway { padding-block-start: 12vh }
.sign-in { width: 100%; max-width: 25rem; margin-inline: auto }
.sign-in hgroup, .sign-in > small { text-align: center }
.sign-in hgroup svg {
  width: 2.75rem;
  height: 2.75rem;
  margin: 0 auto .5rem;
  color: var(--primary-text);
  filter: drop-shadow(0 0 .75rem var(--primary));
}
.signed-out { visibility: hidden }
.sign-in-again { width: 26rem; border: 0; background: none; box-shadow: none }
.sign-in-again[open] { display: grid; gap: 1rem }
.sign-in-again > .row { order: -1 }
.sign-in-again::backdrop { background: var(--background) }

/* ## Cloths */

.cloth-oxblood { --cloth: #f0616d }
.cloth-rust { --cloth: #f58a4b }
.cloth-ochre { --cloth: #e8bd45 }
.cloth-moss { --cloth: #8cc760 }
.cloth-teal { --cloth: #3ccbc0 }
.cloth-indigo { --cloth: #7d93ff }
.cloth-plum { --cloth: #d27ce6 }
.cloth-slate { --cloth: #a2b6c8 }

/* ## The panel */

main.panel { max-width: 90rem }
.presses { display: grid; grid-template-columns: repeat(auto-fill, minmax(min(17.5rem, 100%), 1fr)); gap: 1rem }
.press-card { display: flex; flex-direction: column; gap: .75rem; min-width: 0; padding: 1rem }
.press-card.loose { border-color: var(--warning-mark) }
.press-card > header { display: grid; gap: .15rem }
.press-card h2 { font-size: 1.2rem; overflow-wrap: anywhere }
.press-card h2 a { color: inherit; text-decoration: none }
.press-card h2 a:hover { text-decoration: underline }
.press-state { color: var(--muted-foreground); font-size: .82rem }
