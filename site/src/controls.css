.controls { display: grid; grid-template-columns: 1fr 1fr auto auto; gap: 0.6rem 1rem; align-items: center; }
label { gap: 0; font-size: 0.85rem; color: var(--muted-foreground); }
input { min-width: 0; width: 100%; }
output { color: var(--foreground); font-variant-numeric: tabular-nums; }
button { min-height: 2.6rem; min-width: 8rem; }

@media (max-width: 40rem) {
  .controls { grid-template-columns: 1fr 1fr; }
}

/* On a phone that's held sideways, these stand beside the chart. */
@media (min-width: 33rem) and (max-height: 30rem) {
  .controls { grid-template-columns: 1fr; }
}
