figure { display: grid; gap: .6rem; margin-inline: 0 }
.strip { display: flex; align-items: center; height: 3rem }

/* Even an opening of a minute has to show, in a strip that covers a week. */
.strip > span { position: relative; min-width: 3px; height: 1.5rem }
.strip > .span-loose { height: 100% }

.span-pressed { background: color-mix(in srgb, var(--cloth) 70%, black); box-shadow: 0 0 .9rem color-mix(in srgb, var(--cloth) 35%, transparent) }
.span-loose { border-radius: 2px; background: repeating-linear-gradient(135deg, #ffe9c2 0 3px, #b8741a 3px 6px) }
.span-out { background: var(--accent) }
.swap { width: 2px; background: #ffe9c2 }
.strip .swap { position: absolute; inset-block: -.375rem; translate: -50% }

figcaption { display: flex; flex-wrap: wrap; justify-content: space-between; gap: .3rem 1rem; color: var(--muted-foreground); font-size: .8rem }
.legend, .legend > span { display: flex; flex-wrap: wrap; align-items: center; gap: .3rem 1rem }
.legend > span { gap: .35rem }
i { width: .8rem; height: .8rem; border-radius: 2px }

@media (max-width: 40rem) {
  .legend { order: 1; flex-basis: 100% }
}
