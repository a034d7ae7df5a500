.press {
  --iron: #3b3733;
  --iron-light: #5a544d;
  display: flex;
  flex-direction: column;
}

/* The brass bar that turns the screw. It's foreshortened while the press is open, as if turned. */
.handle {
  position: relative;
  width: 26%;
  height: 1.6rem;
  margin-inline: auto;
  background:
    radial-gradient(circle at .45rem .45rem, #f0cd85 0, #a87a2c .42rem, transparent .47rem),
    radial-gradient(circle at calc(100% - .45rem) .45rem, #f0cd85 0, #a87a2c .42rem, transparent .47rem),
    linear-gradient(#e3b765, #8a6222) 50% .28rem / calc(100% - 1rem) .34rem no-repeat,
    linear-gradient(90deg, #5d564e, #b0a698, #5d564e) 50% 100% / .8rem 100% no-repeat;
  transition: width .7s;
}
.closed .handle { width: 56% }

.frame {
  display: flex;
  flex: 1;
  flex-direction: column;
  min-height: 11.5rem;
  padding-inline: .4rem;
  border: solid var(--iron);
  border-width: .9rem .5rem 0;
  border-radius: 2.4rem 2.4rem 0 0;
  background: #0c0a09;
  box-shadow: 0 -1px 0 var(--iron-light);
}
.single .frame { min-height: 7rem }

/* The room above the stack goes to the screw when it's closed, and to daylight when it's open. */
.screw {
  flex: 0 0 .7rem;
  width: .8rem;
  margin-inline: auto;
  background:
    repeating-linear-gradient(165deg, transparent 0 3px, #0009 3px 5px),
    linear-gradient(90deg, #5d564e, #b0a698, #5d564e);
}
.daylight { flex: 1 0 1.3rem }
.screw, .daylight { transition: flex .7s }
.closed .screw { flex: 1 0 2rem }
.closed .daylight { flex: 0 0 0 }

.platen {
  height: .7rem;
  border-radius: .4rem .4rem .1rem .1rem;
  background: linear-gradient(#80776c, var(--iron));
}

.bed {
  margin-inline: -.3rem;
  padding-block: .1rem;
  border-radius: .2rem;
  background: linear-gradient(var(--iron-light), var(--iron) 25%, #2a2724);
  color: #d6cec2;
  font-size: .72rem;
  letter-spacing: .08em;
  text-align: center;
}

/* The pale lines between the books are the blotters. */
ol { display: block; margin: 0; padding: 0; list-style: none }
li { margin: 0; padding: 2px .3rem; border-bottom: 2px solid #cfc5b255 }
li:nth-child(3n + 2) { padding-inline: .65rem .2rem }
li:nth-child(3n) { padding-inline: .15rem .6rem }

.spine {
  position: relative;
  isolation: isolate;
  display: grid;
  grid-template-columns: minmax(0, 1fr) auto;
  align-items: center;
  gap: 0 .5rem;
  padding: .35rem .6rem .45rem;
  overflow: hidden;
  border: 1px solid color-mix(in srgb, var(--cloth) 35%, transparent);
  border-radius: .45rem;
  background: color-mix(in srgb, var(--cloth) 9%, #100e0c);
  color: #fbf6ec;
  text-decoration: none;
  transition: box-shadow .7s, border-color .7s;
}
.closed .spine {
  border-color: var(--cloth);
  box-shadow: 0 0 1.1rem color-mix(in srgb, var(--cloth) 55%, transparent), inset 0 0 .7rem color-mix(in srgb, var(--cloth) 30%, transparent);
}
.spine:hover { filter: brightness(1.2) }

.lit {
  position: absolute;
  z-index: -1;
  inset: 0 auto 0 0;
  border-bottom: 3px solid var(--cloth);
  background: linear-gradient(color-mix(in srgb, var(--cloth) 42%, transparent), color-mix(in srgb, var(--cloth) 20%, transparent));
  opacity: .4;
  transition: opacity .7s, width .7s;
}
.closed .lit { opacity: 1 }

/* These take their direction from their text, so that a long one is cut off at its end. */
.title, .owner { overflow: hidden; text-align: left; text-overflow: ellipsis; white-space: nowrap }
.title { font-family: var(--font-heading); font-weight: 600 }
.title:not(:has(+ .wet)) { grid-column: 1 / -1 }
.owner, .time-left, .wet { font-size: .78rem }
.owner { color: #e6ddcd }
.time-left, .wet { display: flex; align-items: center; justify-self: end; gap: .2rem; font-weight: 600 }
.time-left { font-variant-numeric: tabular-nums }
.ready .time-left { color: #b9f6c9 }
.wet { color: var(--wet) }
.spine :global(svg) { width: .85rem; height: .85rem }

@media (prefers-reduced-motion: reduce) {
  .handle, .screw, .daylight, .spine, .lit { transition: none }
}
