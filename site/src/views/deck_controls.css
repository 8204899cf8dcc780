.fenders { display: flex; align-items: center; justify-content: space-between }
.fenders h3 { margin: 0 }
.fenders [aria-pressed="true"] { background: var(--brass); color: var(--background) }

ul { display: grid; gap: 0.25rem; margin: 0; padding: 0; list-style: none }

li {
  display: grid;
  grid-template-columns: auto 1fr 5.6rem auto;
  align-items: center;
  gap: 0.4rem;
  margin: 0;
  padding: 0.3rem 0.2rem 0.3rem 0.5rem;
  border-radius: var(--radius);
  background: var(--muted);
  line-height: 1.25;
}

small { display: block; color: var(--muted-foreground); font-variant-numeric: tabular-nums }
em { color: var(--brass); font-size: 0.72rem; font-style: normal }
.key { width: 1.5rem; border-radius: 50%; background: #46586a; font-weight: 700; line-height: 1.5rem; text-align: center }
.ready .key { background: #0c8a4a }
.ready small { color: var(--good) }
.slack { color: var(--bad) }
.fast .key { background: var(--brass); color: var(--background) }

@variant compact {
  .lines h3 { display: none }
  ul { gap: 0.15rem }
  li { grid-template-columns: auto minmax(0, 1fr) 4.3rem auto; gap: 0.25rem; min-height: 2.25rem; padding: 0 0 0 0.3rem; font-size: 0.8rem; line-height: 1.15 }
  li button { padding-inline: 0; font-size: 0.8rem }
  small { font-size: 0.72rem }
}
