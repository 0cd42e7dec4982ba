.help { width: min(42rem, 100vw - 1.5rem); max-width: none; background: var(--night); color: var(--cream); }

h2 { outline: none; font: italic 700 1.8rem var(--font-heading); }
h3 { margin: 1rem 0 0.2rem; }
p { margin: 0; color: var(--faded); }
p + p { margin-top: 0.4rem; }
strong { color: var(--cream); }

ul { display: grid; gap: 0.6rem; margin: 1rem 0 0; padding: 0; }
li { display: grid; grid-template-columns: auto 1fr; align-items: center; gap: 0.8rem; }

.help :global(.shortcuts) { display: block; columns: 15rem; column-gap: 2rem; margin-top: 0.4rem; }

/* These tubes are a key to the colors, so they keep them, and get walls to show on any page. */
@media (forced-colors: active) {
  li :global(.wall) { stroke: CanvasText; stroke-width: 20; }
  li :global(.bulb) { stroke: CanvasText; }
}
