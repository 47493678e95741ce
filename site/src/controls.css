/* The columns change with the page's layout, so they're in style.css. */
.controls { display: grid; gap: 0.6rem 1rem; align-items: center; }
label { gap: 0; font-size: 0.85rem; color: var(--muted-foreground); }
input { min-width: 0; width: 100%; }
output { color: var(--foreground); font-variant-numeric: tabular-nums; }
button { min-height: 2.6rem; min-width: 8rem; }
