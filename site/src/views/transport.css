.transport { display: flex; align-items: center; gap: 0.8rem; padding: 0 1rem 0.7rem }
button { width: 5.8rem }
time { color: var(--muted-foreground); font-variant-numeric: tabular-nums }

.scrubber { position: relative; flex: 1 }
.scrubber input { display: block; width: 100%; margin: 0 }

/* The thumb's middle stops half a thumb short of each end. */
.pins { position: absolute; inset: -0.2rem 0.5rem auto }
.pins span { position: absolute; translate: -50%; border: 0.3rem solid transparent; border-top: 0.5rem solid var(--good) }
.pins .slip { border-top-color: var(--brass) }
.pins .damage { border-top-color: var(--bad) }
