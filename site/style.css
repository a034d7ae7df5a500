@import "stet/look";

/* Brass, for a workshop after dark. The build works out the page's other colors from it. */
@palette { color: #e0a94a; gray: warm }

:root {
  --font-heading: "Iowan Old Style", "Palatino Linotype", Palatino, "Book Antiqua", Georgia, serif;
}

.brand { font-family: var(--font-heading); font-size: 1.15rem }
.brand svg { color: var(--primary-text) }
.me { display: flex; align-items: center; gap: .5rem; color: inherit; text-decoration: none }

.doorway { padding-block-start: 12vh }
.sign-in { width: 100%; max-width: 25rem; margin-inline: auto }
.sign-in hgroup, .sign-in > small { text-align: center }
.sign-in hgroup svg {
  width: 2.75rem;
  height: 2.75rem;
  margin: 0 auto .5rem;
  color: var(--primary-text);
  filter: drop-shadow(0 0 .75rem var(--primary));
}
.signed-out { visibility: hidden }
.sign-in-again { width: 26rem; border: 0; background: none; box-shadow: none }
.sign-in-again[open] { display: grid; gap: 1rem }
.sign-in-again > .row { order: -1 }
.sign-in-again::backdrop { background: var(--background) }
