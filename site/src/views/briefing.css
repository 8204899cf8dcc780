.story { font: 1.1rem/1.45 var(--font-heading) }
.goal { padding: 0.7rem 0.8rem; border-radius: var(--radius); background: var(--muted); color: var(--muted-foreground) }
.goal strong { color: var(--foreground) }

ol { display: grid; gap: 0.7rem; margin: 0; padding-left: 1.4rem }
li { margin: 0; padding-left: 0.2rem }
li::marker { color: var(--brass); font-weight: 700 }

.legend { font-size: 0.85rem }
