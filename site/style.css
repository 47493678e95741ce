@import "stet/look";

@palette { color: #f0bb55; gray: cool }

:root {
  --font-heading: "Iowan Old Style", "Palatino Linotype", Palatino, Georgia, serif;
  --night: #060e17;
  --panel: #0b1926;
  --line: #1c3345;
  --marked: #f58ad8;
  --right: #7ee6a0;
  --wrong: #ff8a7a;
  color-scheme: dark;
}

/* app.stet gives main --chart-shape, and each voice's tint as --mud, --stone and --metal. */
main { --gold: rgb(var(--metal)); }

html, body, main { background: var(--night); }

/* The chart is as wide as it can be while its controls and the trace still fit under it. */
main {
  display: grid;
  grid-template-columns: minmax(0, max(42rem, (100dvh - 18.5rem) * var(--chart-shape))) 19.5rem;
  gap: 0.7rem 1.25rem;
  justify-content: center;
  align-items: start;
  padding: 0.7rem 1.25rem;
}

main > header { grid-column: 1 / -1; display: flex; flex-wrap: wrap; align-items: center; gap: 0.25rem 1rem; }
h1, h2 { margin: 0; font-family: var(--font-heading); font-weight: 500; color: #f6e7c6; }
h1 { font-size: 1.7rem; }
h2 { font-size: 1.25rem; }

#tally { margin: 0 auto 0 0; font-size: 0.9rem; color: var(--muted-foreground); }

.water, aside { display: grid; grid-template-columns: minmax(0, 1fr); gap: 0.7rem; }
.controls { grid-template-columns: 1fr 1fr auto auto; }
.panel { display: grid; gap: 0.5rem; padding: 0.7rem 0.9rem; border: 1px solid var(--line); border-radius: 10px; background: var(--panel); }

:is(.logbook, .mark-list) { --background: var(--panel); --card: var(--panel); --border: var(--line); }
:is(.logbook, .mark-list) :is(th, td) { height: auto; padding: 0.2rem 0.3rem; font-size: 0.8rem; }
:is(.logbook, .mark-list) tr { --row-background: var(--panel); }
:is(.logbook, .mark-list) tr:has([aria-current="true"]) { --row-background: #1b3a50; }

.voice-mud { color: rgb(var(--mud)); }
.voice-stone { color: rgb(var(--stone)); }
.voice-metal { color: rgb(var(--metal)); }

/* A dark middle makes a mark stand out from the arcs that cross it. */
.mark svg { fill: #060e17d0; stroke-width: 3; }

dialog.help { width: min(50rem, 100vw - 1.5rem); max-width: none; background: var(--panel); border: 1px solid var(--line); }
.help h2 { font-size: 1.4rem; outline: none; }
.help ol { display: grid; gap: 0.5rem; margin-block: 0.8rem; padding-inline-start: 1.3rem; }
.help dl.shortcuts { columns: 2; column-gap: 2rem; margin-bottom: 0.8rem; }
.help dl.shortcuts > div { break-inside: avoid; }
.help strong { color: var(--gold); }

/* Where the two columns are merged, the advice and the readings come straight after the controls. */
[aria-label="Trace"], .mark-list, .logbook { order: 1; }

@media (max-width: 60rem) {
  main { grid-template-columns: minmax(0, 1fr); padding-inline: 0.6rem; }
  .water, aside { display: contents; }
}

@media (max-width: 40rem) {
  .controls { grid-template-columns: 1fr 1fr; }
}

/* A phone that's held sideways has the controls beside the chart, and all the rest below them. The
   chart is as wide as fits under the header, but no narrower than if the phone were upright. */
@media (min-width: 33rem) and (max-height: 30rem) {
  main {
    grid-template-columns: minmax(0, max(100dvh, (100dvh - 4rem) * var(--chart-shape))) minmax(11rem, 1fr);
    gap: 0.4rem 0.8rem;
    padding: 0.4rem 0.6rem;
  }

  .water, aside { display: contents; }
  .controls { grid-template-columns: 1fr; }
  main .panel { grid-column: 1 / -1; }
  main > header { flex-wrap: nowrap; }
  main > header :is(h1, .row) { flex: none; }
  h1 { font-size: 1.1rem; }
  #tally { font-size: 0.8rem; line-height: 1.2; }
}
