.score { margin-left: auto; font-size: 1.3rem; line-height: 1 }
.settings { font-weight: 600 }

.freezes { max-height: max(9rem, 25dvh); margin: 0; padding: 0; overflow-y: auto; list-style: none }
.freezes li { margin: 0 0 0.2rem }

.freezes button {
  display: flex;
  align-items: baseline;
  gap: 0.6rem;
  width: 100%;
  padding: 0.35rem 0.6rem;
  border-left: 0.25rem solid var(--good);
  border-radius: 0.3rem;
  outline-offset: -2px;
  background: var(--muted);
  text-align: left;
}

.freezes .slip { border-color: var(--brass) }
.freezes .damage { border-color: var(--bad) }
.freezes .fine strong { font-weight: 400 }
.freezes :is(button:hover, button[aria-pressed="true"]) { background: var(--accent) }
.freezes time { font-variant-numeric: tabular-nums }
.freezes small { margin-left: auto; color: #c5d3de }
