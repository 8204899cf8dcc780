ul { display: flex; flex: none; gap: 0.7rem; margin: 0; padding: 0; font-size: 0.8rem }
li { display: flex; align-items: center; gap: 0.25rem; margin: 0; color: var(--muted-foreground); white-space: nowrap }
.met { color: var(--good) }
progress { width: 3rem }

@variant short {
  ul { gap: 0.4rem }
  progress { width: 2.4rem }
}
