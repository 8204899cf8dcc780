.heading { display: flex; align-items: end; justify-content: space-between }

.outlook { display: grid; gap: 0.3rem; font: 1.05rem/1.3 var(--font-heading) }
.outlook:empty { position: absolute }
.outlook p { display: flex; gap: 0.5rem }
.outlook :global(svg) { flex: none; margin-top: 0.15rem; color: var(--brass) }
.outlook .caution, .caution :global(svg) { color: var(--bad) }
