ol { display: grid; gap: 0.2rem; margin: 0; padding: 0; list-style: none }
li { margin: 0 }

button {
  display: flex;
  align-items: center;
  justify-content: space-between;
  gap: 0.6rem;
  width: 100%;
  min-height: 2.25rem;
  padding: 0.3rem 0.6rem;
  border-left: 0.25rem solid transparent;
  border-radius: 0.3rem;
  background: var(--muted);
  font-size: 0.87rem;
  line-height: 1.3;
  text-align: left;
}

button:hover { background: var(--secondary) }
button[aria-pressed="true"] { border-color: var(--brass) }
