@import "stet/look";
@import "./layouts.css";

@palette { color: #ffd166; gray: cool }

/* The page is a wheelhouse at dusk: navy, with brass for whatever matters most. */
.dark {
  --font-heading: "Iowan Old Style", "Palatino Linotype", Georgia, "Liberation Serif", serif;
  --background: #0c1f2e;
  --card: #0c1f2e;
  --popover: #11293b;
  --muted: #142d41;
  --secondary: #23455f;
  --accent: #2d5573;
  --muted-foreground: #a6b9c8;
  --font-size: 15px;
  --border: #24425a;
  --brass: #ffd166;
  --good: #7df0a8;
  --bad: #ff9483;
}

.app { display: grid; grid-template: auto minmax(0, 1fr) / minmax(0, 1fr); height: 100dvh }
main { display: grid; grid-template: minmax(0, 1fr) / minmax(0, 1fr) 23.5rem }

.stage { display: grid; grid-template: minmax(0, 1fr) / minmax(0, 1fr); background: var(--background) }

/* The chart has a cell to itself, so that nothing can cover a force's label. The caption's row is
   there even when it's empty, so that a pause doesn't move the chart. */
.sea {
  position: relative;
  display: grid;
  grid-template: "instruments tools" auto "chart chart" minmax(4.5rem, 1fr) "caption caption" 2.9rem / 1fr auto;
  place-items: center start;
  overflow: hidden;
}

.glass { position: relative; margin: 0.3rem 0.6rem; border-radius: 0.6rem; background: #0c1f2ee6 }
.caption { grid-area: caption; display: flex; align-items: center; padding: 0.3rem 0.7rem }
.tools { grid-area: tools; align-items: center; display: flex; gap: 0.15rem; padding: 0.25rem }
.tools [aria-pressed="true"] { background: var(--brass); color: var(--background) }

.strip { display: flex; align-items: center; gap: 0.3rem 1rem; min-height: 3.9rem; padding: 0.4rem 1rem }
.skipper { flex: 1; margin: 0; color: var(--brass); font: italic 1.15rem/1.25 var(--font-heading) }

.panel {
  display: flex;
  flex-direction: column;
  gap: 0.9rem;
  padding: 1rem 1.1rem;
  overflow-y: auto;
  border-left: 1px solid var(--border);
}

.panel > * { flex: none }
.panel :is(h2, p) { margin: 0 }
.panel h2 { font: 700 1.9rem/1.15 var(--font-heading) }
.forces :is(td, th) { height: auto; padding-block: 0.3rem }
.pair { display: grid; grid-template-columns: 1fr 1fr; gap: 1rem }
.actions { display: flex; flex-wrap: wrap; gap: 0.5rem }
.actions button { flex: 1 0 auto }

.eyebrow {
  display: flex;
  align-items: center;
  gap: 0.3rem;
  margin: 0 0 0.35rem;
  color: var(--muted-foreground);
  font: 600 0.72rem var(--font-sans);
  letter-spacing: 0.08em;
  text-transform: uppercase;
}

/* With less room, the instruments are a bar above the chart, and the rest a bar below it. */
@variant instruments-in-bars {
  .sea {
    grid-template: "instruments instruments" auto "chart chart" minmax(4.5rem, 1fr) "caption tools" auto / 1fr auto;
    place-items: stretch;
  }

  .sea .chart { overflow: hidden }
  .sea .glass { margin: 0; padding-block: 0.1rem; border-radius: 0; font-size: 0.75rem; line-height: 1.1 }
  .caption, .tools { min-height: 2rem }
  .strip { flex-wrap: wrap; padding-inline: 0.7rem }
  .strip .skipper { flex-basis: 100%; min-height: 2.5em; font-size: 1rem }
}

@variant tools-without-icons {
  .sea button { padding-inline: 0.4rem; font-size: 0.8rem }
  .tools [aria-pressed="false"] { background: var(--secondary) }
  .tools svg { display: none }
}

/* The panel is under the chart, and the whole page scrolls. */
@variant stacked {
  .app, main { display: block; height: auto }
  .sea { grid-template-rows: auto 32dvh auto }
  .panel { gap: 0.6rem; padding: 0.7rem; border: 0 }

  /* A setting that's reached by the keyboard mustn't be left under the chart. */
  html:has(.dials) { scroll-padding-top: calc(32dvh + 4rem) }
}

/* In a briefing and at the helm, the chart stays in sight as the panel scrolls. */
@variant room-to-pin {
  .app:not(.debriefing) .stage { position: sticky; top: 0; z-index: 5 }
}

/* The debrief scrolls down to each moment by itself, so it pins the lessons as well as the chart.
   A cramped window has no room for that. */
@variant upright {
  .app { --title-height: 2.75rem }
  .debriefing > header { position: sticky; top: calc(-1 * var(--title-height)); z-index: 5; background: var(--background) }
  .debriefing .stage { position: sticky; top: 3.3rem; z-index: 5 }
}

/* On a phone, the whole helm has to be in sight along with the chart and the hint. */
@variant compact {
  .at-helm .panel { gap: 0.3rem; padding: 0.3rem 0.5rem }
  .at-helm .pair { grid-template-columns: minmax(0, 1fr); gap: 0.3rem }
  .at-helm .strip { row-gap: 0.1rem; padding-block: 0.2rem }
  .at-helm .strip .skipper { font-size: 0.9rem }
}

/* A phone on its side has no height to spare, so the panel is narrow and stays beside the chart. */
@variant sideways {
  main { grid-template-columns: minmax(0, 1fr) 20rem }
  .panel { gap: 0.6rem; padding: 0.7rem }

  /* If it must, the stage scrolls too, rather than squeezing the chart away or losing a button. */
  .stage { grid-template-rows: minmax(min-content, 1fr); grid-auto-rows: min-content; overflow-y: auto }
}

@variant instruments-beside-chart {
  .sea { grid-template: "chart instruments" auto "chart caption" 1fr "chart tools" auto / 1fr min-content; min-height: 32dvh }
}

@media (pointer: coarse) {
  .eyebrow kbd { display: none }
}
