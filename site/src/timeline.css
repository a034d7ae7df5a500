.timeline { display: block; margin: 0; padding: 0; list-style: none }
li { margin: 0 }
h3 { padding-block: .9rem .6rem; color: var(--muted-foreground); font-size: .8rem; font-weight: 600; letter-spacing: .04em }
li:first-child h3 { padding-block-start: 0 }

/* The background is the thread that joins one marker to the next. */
.entry {
  display: grid;
  grid-template-columns: auto minmax(0, 1fr) auto;
  gap: .75rem;
  padding-block-end: 1rem;
  background: linear-gradient(var(--border) 0 0) .85rem 0 / 1px 100% no-repeat;
}
li:last-child .entry, li:has(+ li h3) .entry { background: none }

.marker { display: grid; place-items: center; width: 1.75rem; height: 1.75rem; border-radius: 50%; background: var(--secondary); color: var(--muted-foreground) }
.marker :global(svg) { width: .95rem; height: .95rem }
.opening { background: var(--warning-soft); color: var(--warning) }
.closing { background: var(--success-soft); color: var(--success) }
.harm { background: var(--destructive-soft); color: var(--destructive) }
.water { background: var(--wet-soft); color: var(--wet) }

.body { display: grid; align-content: start; gap: .2rem; padding-block-start: .2rem; overflow-wrap: anywhere }
.body > p { max-width: none; margin: 0 }
.note { font-family: var(--font-heading); font-size: 1.05em; font-style: italic; white-space: pre-line }
.reach, .reach a { color: var(--muted-foreground); font-size: .8rem }
.reach button { font-size: inherit }
.reach a:not(:hover) { text-decoration-color: var(--border) }
.body > .correction { display: grid; justify-self: start; margin-block-start: .25rem; padding: .4rem .7rem; border-radius: var(--radius); background: var(--selected); white-space: pre-line }

.margin { display: flex; align-items: baseline; gap: .7rem; padding-block-start: .25rem; color: var(--muted-foreground); font-size: .8rem; font-variant-numeric: tabular-nums; white-space: nowrap }
.margin time { color: var(--foreground) }
.margin button { color: inherit; font-size: inherit }

@media (max-width: 40rem) {
  .entry { grid-template-columns: auto minmax(0, 1fr); row-gap: 0 }
  .margin { grid-column: 2 }
}
@media print {
  .margin button { display: none }
}
