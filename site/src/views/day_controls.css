.dials { display: grid; gap: 0.3rem }

section {
  display: grid;
  grid-template-columns: minmax(0, 1fr) auto;
  align-items: center;
  gap: 0.2rem 0.8rem;
  padding: 0.45rem 0.6rem;
  border-radius: var(--radius);
  background: var(--muted);
}

h3.eyebrow { margin: 0 }
.title, .compass, [type="range"]:last-child { grid-column: 1 / -1 }
.title { display: flex; align-items: baseline; justify-content: space-between }
.reading { font-weight: 600; font-variant-numeric: tabular-nums; line-height: 1.2 }
[type="range"] { width: 100%; height: 2rem; margin: 0 }

.segmented { background: var(--background) }
.compass { display: flex; width: 100% }
.compass button { flex: 1; min-width: 0; padding-inline: 0 }
[aria-pressed="true"] { background: var(--brass); color: var(--background) }

/* A calm or slack water has no direction, but one can be chosen ahead of the speed. */
.idle [aria-pressed="true"] { background: var(--accent); color: var(--foreground) }
