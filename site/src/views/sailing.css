.paused {
  bottom: 3rem;
  left: 50%;
  translate: -50%;
  display: flex;
  align-items: center;
  gap: 0.8rem;
  margin: 0;
  padding: 0.4rem 0.5rem 0.4rem 0.9rem;
  white-space: nowrap;
}
