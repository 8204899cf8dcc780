.conditions { display: grid }
.weather { color: var(--foreground); font-weight: 600 }
.mooring { color: var(--muted-foreground) }
