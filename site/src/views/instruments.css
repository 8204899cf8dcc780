.instruments { top: 0.6rem; left: 0.6rem; display: flex; gap: 1.1rem; margin: 0; padding: 0.35rem 0.8rem }
dt { color: var(--muted-foreground); font-size: 0.65rem; letter-spacing: 0.08em; text-transform: uppercase }
dd { margin: 0; font-weight: 600; font-variant-numeric: tabular-nums; white-space: nowrap }

@media (width < 48rem) {
  .instruments { inset: 0 0 auto; justify-content: space-between; padding-block: 0.1rem; border-radius: 0; font-size: 0.75rem }
}
