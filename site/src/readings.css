dl { display: grid; grid-template-columns: auto auto 9.6rem; justify-content: space-between; margin: 0; }
dt { white-space: nowrap; font-size: 0.78rem; color: var(--muted-foreground); }
dd { margin: 0; font: 1.5rem var(--font-heading); font-variant-numeric: lining-nums; }
small { font: 0.8rem var(--font-sans); color: var(--muted-foreground); text-shadow: none; }
.convincing dd { color: var(--gold); text-shadow: 0 0 0.8rem rgb(var(--metal) / 0.533); }

.buttons { display: grid; grid-auto-flow: column; grid-auto-columns: 1fr; gap: 0.5rem; }
button { min-height: 2.6rem; padding-inline: 0.4rem; }
