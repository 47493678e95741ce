.chart {
  position: relative;
  aspect-ratio: 100 / 52;
  overflow: hidden;
  border-radius: 10px;
  box-shadow: 0 0 0 1px var(--line);
  cursor: crosshair;
  touch-action: none;
  user-select: none;
}

canvas, .knocks { position: absolute; inset: 0; width: 100%; height: 100%; }

.across, .down { position: absolute; font-size: 0.68rem; line-height: 1; color: #86a6b6; pointer-events: none; }
.across { bottom: 0.3rem; translate: -50% 0; }
.down { left: 0.4rem; translate: 0 -120%; }

/* A high-contrast theme leaves the water dark, so the marks have to keep their own colors too. */
.mark { position: absolute; display: flex; translate: -50% -50%; font-size: clamp(0.85rem, 1.5vw, 1.2rem); color: var(--marked); forced-color-adjust: none; pointer-events: none; }
.mark.right { color: var(--right); }
.mark.wrong { color: var(--wrong); }

/* An arc thins to a hair on a phone, while a knock's circle keeps its width. */
.knocks { pointer-events: none; }
.knocks circle { fill: var(--gold); fill-opacity: 0.07; stroke: var(--gold); stroke-width: clamp(2px, 0.3vw, 4px); vector-effect: non-scaling-stroke; }
.knocks.revealed g { mask: url(#clearing); }
.knocks.revealed circle { fill: none; stroke-opacity: 0.7; stroke-width: clamp(1px, 0.12vw, 2px); }
.cross { stroke: currentColor; stroke-width: clamp(1.5px, 0.22vw, 3px); stroke-linecap: round; vector-effect: non-scaling-stroke; }

#valley { animation: surface 2.5s; }
#arcs.faded { opacity: 0.3; transition: opacity 2.5s; }

@keyframes surface { from { opacity: 0; } }

.tale {
  position: absolute;
  inset: 58% 14% auto;
  margin: 0;
  font: italic clamp(0.85rem, 2vw, 1.6rem) / 1.45 var(--font-heading);
  color: #a9c8d4;
  text-align: center;
  text-wrap: balance;
  pointer-events: none;
}
