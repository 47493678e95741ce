.chart {
  position: relative;
  aspect-ratio: var(--chart-shape);
  overflow: hidden;
  border-radius: 10px;
  box-shadow: 0 0 0 1px var(--line);
  cursor: crosshair;
  touch-action: none;
  user-select: none;
}
