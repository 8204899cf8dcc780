/* The gate is a slot, and the lever's knob sits in it beside the chosen notch. */
.gate {
  display: grid;
  padding: 0.2rem;
  border-radius: var(--radius);
  background: linear-gradient(#06131d, #06131d) 1.3rem 50% / 0.4rem 88% no-repeat, var(--muted);
}

.gate button {
  --knob: var(--brass);
  display: flex;
  align-items: center;
  justify-content: start;
  gap: 0.6rem;
  min-height: clamp(1.65rem, 4dvh, 2.2rem);
  padding: 0 0.4rem;
  color: var(--muted-foreground);
}

.gate .ahead { --knob: var(--good) }
.gate .astern { --knob: var(--bad) }
.gate button::before { content: ""; width: 1.8rem; height: 2px; border-radius: 0.3rem; background: #ffffff30 }
.gate [aria-pressed="true"] { background: none; color: var(--knob); font-weight: 700 }
.gate button[aria-pressed="true"]::before { height: 0.95rem; background: var(--knob); box-shadow: 0 2px 4px #0008 }

.steering { display: grid; justify-items: center; align-content: space-between }
.steering h3 { justify-self: start }
.steering svg { width: clamp(5.5rem, 16dvh, 9rem) }
.steering input { width: 100% }
output { font-weight: 700 }
.wheel { fill: none; stroke: #b9824a; stroke-linecap: round; transition: rotate 0.35s }
.king { stroke: var(--brass) }

/* On a phone the gate lies on its side, with ahead to the right, and the wheel is one row. */
@variant compact {
  .throttle h3, .steering :is(svg, kbd), .gate button::before { display: none }
  .gate { display: flex; flex-direction: row-reverse; padding: 0; background: var(--muted) }

  .gate button {
    flex: 1;
    justify-content: center;
    min-height: 2.6rem;
    padding: 0;
    border-radius: var(--radius);
    font-size: 0.75rem;
    line-height: 1.15;
    text-align: center;
  }

  .gate [aria-pressed="true"] { background: var(--knob); color: var(--background) }

  .steering {
    grid-template: "title slider center" "angle slider center" / 5.9rem 1fr auto;
    place-items: center start;
    column-gap: 0.3rem;
  }

  .steering h3 { margin: 0 }
  .steering input { grid-area: slider; min-width: 0; height: 2rem; margin: 0 }
  .steering button { grid-area: center; padding-inline: 0.4rem; font-size: 0.75rem }
  output { font-size: 0.75rem; white-space: nowrap }
}
