.instruments { grid-area: instruments; display: flex; gap: 0.2rem 1.1rem; padding: 0.35rem 0.8rem }
dt { color: var(--muted-foreground); font-size: 0.65rem; letter-spacing: 0.08em; text-transform: uppercase }
dd { margin: 0; font-weight: 600; font-variant-numeric: tabular-nums; white-space: nowrap }

@variant instruments-in-bars {
  .instruments { flex-wrap: wrap; justify-content: space-between }
}
