header {
  display: flex;
  align-items: center;
  gap: 0 1rem;
  padding: 0.4rem 1rem;
  border-bottom: 1px solid var(--border);
}

h1 { display: flex; flex: 1; align-items: center; gap: 0.5rem; margin: 0; font-size: 1.25rem; white-space: nowrap }
h1 :global(svg) { color: var(--brass) }

nav { display: flex; gap: 0.15rem; overflow-x: auto; scrollbar-width: thin }
nav button { display: grid; flex: none; justify-items: start; gap: 0; height: auto; padding: 0.3rem 0.7rem; line-height: 1.3 }
nav button[aria-current] { background: var(--secondary); color: var(--brass) }
nav small { display: flex; align-items: center; gap: 0.4rem; color: var(--muted-foreground); font-size: 0.7rem }

@variant lessons-below-title {
  header { flex-wrap: wrap; padding: 0.3rem 0.6rem }
  h1 { font-size: 1.1rem }
  nav { order: 1; width: 100% }
}

@variant upright {
  h1 { height: var(--title-height) }
}

/* The title has to leave room for Help, since the debrief's pinned rows allow for just one above them. */
@variant small-title {
  h1 { font-size: 0.9rem }
}

/* Where height is short, the title gives up its row. A screen reader still has it. */
header { @variant untitled { flex-wrap: nowrap; gap: 0.3rem; padding-block: 0.1rem } }
h1 { @variant untitled { position: absolute; width: 1px; height: 1px; overflow: hidden; clip-path: inset(50%) } }
nav { @variant untitled { order: 0; flex: 1 } }
