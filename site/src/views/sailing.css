.paused {
  bottom: 0.6rem;
  left: 50%;
  translate: -50%;
  display: flex;
  align-items: center;
  gap: 0.8rem;
  margin: 0;
  padding: 0.4rem 0.5rem 0.4rem 0.9rem;
  white-space: nowrap;
}

/* The chart's tools are at the bottom here, so this goes over the quay. */
@media (width < 70rem) {
  .paused { top: 4.2rem; bottom: auto }
}

@media (width < 48rem) {
  .paused { top: 2.4rem; padding-block: 0; font-size: 0.75rem }
}
