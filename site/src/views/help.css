.help { width: min(54rem, 94vw); max-width: none }
.columns { --gap: 2.2rem }
.close { position: absolute; top: 0.6rem; right: 0.6rem }
section { display: grid; align-content: start; gap: 0.8rem }
h2 { margin: 0; font: 700 1.3rem var(--font-heading) }
p { margin: 0 }
strong { color: var(--brass) }
