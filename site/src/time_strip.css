figure { display: grid; gap: .6rem; margin-inline: 0 }
.strip { position: relative; isolation: isolate; height: 3rem }

/* Even an opening of a minute has to show, in a strip that covers a week. It's drawn over its
   neighbors, so that it takes no room from them. */
.strip > span { position: absolute; inset-block: .75rem; min-width: 2px }
.strip > .span-loose { z-index: 1; inset-block: 0 }
.strip > .mark { z-index: 2 }
.strip > .mark.span-loose { z-index: 3 }

.span-pressed { background: color-mix(in srgb, var(--cloth) 70%, black); box-shadow: 0 0 .9rem color-mix(in srgb, var(--cloth) 35%, transparent) }
.span-loose { border-radius: 2px; background: repeating-linear-gradient(135deg, #ffe9c2 0 3px, #b8741a 3px 6px) }
.span-out { background: var(--accent) }
.swap { width: 2px; background: #ffe9c2 }
.strip .swap { position: absolute; inset-block: -.375rem; translate: -50% }

figcaption { display: flex; flex-wrap: wrap; justify-content: space-between; gap: .3rem 1rem; color: var(--muted-foreground); font-size: .8rem }
.legend, .legend > span { display: flex; flex-wrap: wrap; align-items: center; gap: .3rem 1rem }
.legend > span { gap: .35rem }
i { width: .8rem; height: .8rem; border-radius: 2px }

@media (max-width: 40rem) {
  .legend { order: 1; flex-basis: 100% }
}
