.stars { color: #3c566b; letter-spacing: 0.05em }
.won { color: var(--brass) }
