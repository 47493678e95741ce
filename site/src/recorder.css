section.panel { gap: 0.2rem; padding-block: 0.45rem; }
.heading { display: flex; flex-wrap: wrap; align-items: center; gap: 0.2rem 0.9rem; min-height: 2rem; }
p { flex: 1; margin: 0; font-size: 0.85rem; line-height: 1.15; color: var(--muted-foreground); }
.buttons { display: flex; gap: 0.3rem; margin-inline-start: auto; }
.discount { min-width: 5.2rem; }

.lanes { display: grid; grid-template-columns: auto minmax(0, 1fr); gap: 2px 0.7rem; align-items: end; }
label { display: flex; align-items: center; gap: 0.4rem; min-height: 0; font-size: 0.85rem; }
.lane { width: 100%; height: 1.8rem; box-shadow: 0 1px var(--line); cursor: pointer; }

path { fill: currentColor; fill-opacity: 0.55; stroke: currentColor; vector-effect: non-scaling-stroke; }
path.discounted { color: #7b8b98; fill: none; stroke-dasharray: 2 2; }
path.set-aside { color: var(--marked); fill: var(--marked); fill-opacity: 0.3; }
path.picked { color: white; fill-opacity: 1; }

/* A high-contrast theme chooses the trace's background, so the blips have to use its ink. */
@media (forced-colors: active) {
  path { stroke: color-mix(in srgb, currentColor 55%, CanvasText); }
  path.picked { color: CanvasText; stroke-width: 2; }
}

.axis { grid-column: 2; position: relative; height: 1rem; }
.axis span { position: absolute; translate: -50% 0; font-size: 0.68rem; white-space: nowrap; color: #86a6b6; }

@media (max-width: 40rem) {
  p { flex-basis: 100%; order: 1; min-height: 2.3em; }
  .axis span:nth-child(odd) { display: none; }
}
