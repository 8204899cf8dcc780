@import "stet/look";

@palette { color: #ffd166; gray: cool }

/* The page is a wheelhouse at dusk: navy, with brass for whatever matters most. */
.dark {
  --font-heading: "Iowan Old Style", "Palatino Linotype", Georgia, "Liberation Serif", serif;
  --background: #0c1f2e;
  --card: #0c1f2e;
  --popover: #11293b;
  --muted: #142d41;
  --secondary: #23455f;
  --accent: #2d5573;
  --muted-foreground: #a6b9c8;
  --font-size: 15px;
  --border: #24425a;
  --brass: #ffd166;
  --good: #7df0a8;
  --bad: #ff9483;
}

.app { display: grid; grid-template: auto minmax(0, 1fr) / minmax(0, 1fr); height: 100dvh }
main { display: grid; grid-template: minmax(0, 1fr) / minmax(0, 1fr) 23.5rem }

.stage { display: grid; grid-template: minmax(0, 1fr) / minmax(0, 1fr); background: var(--background) }
.sea { position: relative; overflow: hidden }
.glass { position: absolute; border-radius: 0.6rem; background: #0c1f2ee6 }
.tools { top: 0.6rem; right: 0.6rem; display: flex; gap: 0.15rem; padding: 0.25rem }
.tools [aria-pressed="true"] { background: var(--brass); color: var(--background) }

.strip { display: flex; align-items: center; gap: 0.3rem 1rem; min-height: 3.9rem; padding: 0.4rem 1rem }
.skipper { flex: 1; margin: 0; color: var(--brass); font: italic 1.15rem/1.25 var(--font-heading) }

.panel {
  display: flex;
  flex-direction: column;
  gap: 0.9rem;
  padding: 1rem 1.1rem;
  overflow-y: auto;
  border-left: 1px solid var(--border);
}

.panel > * { flex: none }
.panel :is(h2, p) { margin: 0 }
.panel h2 { font: 700 1.9rem/1.15 var(--font-heading) }
.forces :is(td, th) { height: auto; padding-block: 0.3rem }
.pair { display: grid; grid-template-columns: 1fr 1fr; gap: 1rem }
.actions { display: flex; flex-wrap: wrap; gap: 0.5rem }
.actions button { flex: 1 0 auto }

.eyebrow {
  display: flex;
  align-items: center;
  gap: 0.3rem;
  margin: 0 0 0.35rem;
  color: var(--muted-foreground);
  font: 600 0.72rem var(--font-sans);
  letter-spacing: 0.08em;
  text-transform: uppercase;
}

@media (width < 70rem) {
  .tools { top: auto; bottom: 0.4rem; right: 0.4rem }
  .strip { flex-wrap: wrap; padding-inline: 0.7rem }
  .strip .skipper { flex-basis: 100%; min-height: 2.5em; font-size: 1rem }
}

/* On a phone the chart stays in sight, and the panel scrolls under it. */
@media (width < 48rem) {
  .app, main { display: block; height: auto }
  .stage { position: sticky; top: 0; z-index: 5 }
  .sea { height: 32dvh }
  .tools { padding: 0 }
  .panel { gap: 0.6rem; padding: 0.7rem; border: 0 }
}

@media (pointer: coarse) {
  .eyebrow kbd { display: none }
}
