.misses { position: absolute; inset: 0; width: 100%; height: 100%; pointer-events: none; }

/* An arc thins to a hair on a phone, while a knock's circle keeps its width. */
.misses circle { fill: var(--gold); fill-opacity: 0.07; stroke: var(--gold); stroke-width: clamp(2px, 0.3vw, 4px); vector-effect: non-scaling-stroke; }
.misses.revealed g { mask: url(#clearing); }
.misses.revealed circle { fill: none; stroke-opacity: 0.7; stroke-width: clamp(1px, 0.12vw, 2px); }
.cross { stroke: currentColor; stroke-width: clamp(1.5px, 0.22vw, 3px); stroke-linecap: round; vector-effect: non-scaling-stroke; }
