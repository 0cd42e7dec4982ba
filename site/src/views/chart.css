.chart { grid-area: chart; display: grid; gap: 0.3rem; }
svg { width: 100%; max-height: 6.6rem; }

.pitch {
  display: grid;
  grid-template-columns: 2.4rem minmax(0, 1fr) 7.6rem;
  align-items: center;
  gap: 0.4rem;
  margin: 0;
  font-size: 0.9rem;
}

.you { color: var(--passage); }
.units { display: flex; }
.units i { height: 0.65rem; border-right: 2px solid var(--night); border-radius: 3px; background: currentColor; }
.figures { text-align: right; white-space: nowrap; font-variant-numeric: tabular-nums; }
.silent { grid-column: span 2; color: var(--blocked); }

.yours { fill: var(--passage); transition: transform 0.25s; }
.wanted { fill: none; stroke: var(--cream); stroke-width: 1.5; stroke-linejoin: round; }

text { fill: var(--faded); font-size: 13px; text-anchor: middle; }
.hush { fill: var(--branch); font-size: 12px; }
.wrong .yours { fill: #a8434e; }
.wrong text { fill: var(--cream); font-weight: 700; }

.band { fill: var(--branch); opacity: 0.18; }
.notch circle { fill: var(--branch); }
.notch text { fill: var(--ink); font-size: 12px; font-weight: 700; }

.sums { margin: 0; color: var(--branch); font-size: 0.8rem; text-align: center; }

/* The browser doesn't force the colors of a picture, though it does those behind it. */
@media (forced-colors: active) {
  .chart > svg { --cream: CanvasText; --faded: CanvasText; --passage: Highlight; }
  .units i { border-color: Canvas; background: CanvasText; }
  .wrong .yours { fill: color-mix(in srgb, CanvasText 45%, Canvas); }
  .hush { fill: CanvasText; stroke: Canvas; stroke-width: 4; stroke-linejoin: round; paint-order: stroke; }

  /* The tallest bar stops short of the dead ends' numbers, whose discs may be much the same color as it. */
  .yours, .wanted { scale: 1 0.77; vector-effect: non-scaling-stroke; }
}
