@import "stet/look";

/*
 * Every window has just one of four layouts:
 *
 *   an upright phone    width < 44rem
 *   a sideways phone    width >= 44rem, and height < 30rem
 *   a tall window       width >= 44rem, and portrait
 *   a wide window       any other
 *
 * Each part of the page is styled for a wide window, and then has its own media queries. No two of
 * those set the same thing in the same window, so none undoes another.
 */

@palette { color: #ffb238; gray: warm }

:root {
  --font-heading: "Iowan Old Style", Palatino, Georgia, serif;
  --radius: 12px;

  --night: #221a2e;
  --ink: #2e1c26;
  --cream: #fff3dc;
  --faded: #c3b4c8;
  --bone: #f9ecd0;
  --wall: #5b3430;

  /* The color of the air in a tube says what part it plays. */
  --passage: #ffb238;
  --branch: #5fd9d0;
  --blocked: #f8a99b;
  --loose: #e4ded8;

  /* A filled button needs an outline only when forced colors take its fill away. */
  --button-outline: 0px;

  background: var(--night);
}

/* Each dinosaur's colors. */
[class*="coat-"] {
  --markings: color-mix(in oklab, var(--hide) 72%, var(--ink));
  --belly: color-mix(in oklab, var(--hide) 45%, var(--cream));
}

.coat-0 { --hide: #a3c46a; --crest: #f0803c; }
.coat-1 { --hide: #d6a068; --crest: #2b9a96; }
.coat-2 { --hide: #83aed0; --crest: #e25c5c; }
.coat-3 { --hide: #70b592; --crest: #d8433b; }
.coat-4 { --hide: #b79ad0; --crest: #e9b530; }
.coat-5 { --hide: #d98f73; --crest: #4672cc; }
.coat-6 { --hide: #bcc4cc; --crest: #d6407e; }
.coat-7 { --hide: #b2ad5c; --crest: #cf4a2a; }

.page {
  display: grid;
  grid-template: auto 1fr / minmax(0, 1fr);
  min-height: 100dvh;
  background: var(--night);
  color: var(--cream);
}

.page > main { display: grid; grid-template: minmax(23rem, 1fr) auto / minmax(0, 1fr); }

@media (width < 56rem) {
  .page > main { grid-template-rows: 1fr auto; }
}

@media (width > 100rem) and (height > 56rem) {
  :root { font-size: 120%; }
}

/* ---- The header ---- */

.page > header { display: flex; align-items: center; gap: 0.25rem 1rem; padding: 0.35rem 1.25rem; }
h1 { margin: 0 auto 0 0; font-size: 1.5rem; }

.levels { flex: none; gap: 0.15rem; border: 0; box-shadow: none; }
.levels [role="tab"] { position: relative; height: auto; margin: 0; padding: 0.2rem 0.3rem; border: 0; border-radius: 10px; }
.levels [role="tab"]:hover { background: #fff1; }
.levels [role="tab"][aria-selected="true"] { background: #fff2; box-shadow: inset 0 0 0 2px var(--passage); }
.levels [class*="coat-"] { display: block; width: 3.3rem; height: 2.4rem; }

.won {
  position: absolute;
  inset: 2px 2px auto auto;
  display: grid;
  padding: 2px;
  border-radius: 50%;
  background: var(--branch);
  color: var(--ink);
  font-size: 0.65rem;
  stroke-width: 4;
}

.won.helped { border-radius: 4px; background: var(--cream); stroke-width: 3; }

@media (width < 68rem) {
  h1 { font-size: 1.2rem; }
}

/* Where room is short, the pictures share what there is. */
@media (width < 56rem), (height < 30rem) {
  .levels { gap: 0; }
  .levels [role="tab"] { flex: 1; justify-content: center; min-width: 0; padding-inline: 0.1rem; }
  .levels [class*="coat-"] { width: 100%; height: 1.9rem; }
}

/* A narrow window that isn't a phone gives them a row of their own. */
@media (width >= 44rem) and (width < 56rem) and (height >= 30rem) {
  .page > header { flex-wrap: wrap; gap: 0 0.25rem; padding-inline: 0.75rem; }
  .levels { order: 1; flex: 1 0 100%; }
}

/* A phone, held either way, gives them the title's place. */
@media (width < 44rem), (height < 30rem) {
  .page > header { gap: 0; height: 2.5rem; padding: 0 0.25rem; }
  .page > header > button { flex: none; }
  h1 { position: absolute; clip-path: inset(50%); width: 1px; height: 1px; overflow: hidden; }
  .levels { flex: 1; min-width: 0; }
  .won { inset: 0 0 auto auto; padding: 1px; }
}

/* ---- The stage, which has the story, the valley and the dinosaur's portrait ---- */

.stage {
  display: grid;
  grid-template: "portrait story" auto "portrait valley" minmax(9.5rem, 1fr) / minmax(0, 3fr) minmax(0, 2fr);
  margin: 0;
  padding: 0 max(0px, 50vw - 56rem);
  overflow: clip;
  background: linear-gradient(#33285a, #6d3f72 30%, #d9736a 52%, #ffc47d 68%);
}

.story { grid-area: story; z-index: 1; padding: 1.1rem 1.5rem 0 1rem; }
.distance { grid-area: valley; position: relative; }
.portrait { grid-area: portrait; position: relative; }
.portrait > svg { position: absolute; inset: 0; width: 100%; height: 100%; }

/* A tall window and an upright phone have the valley above the player's head. */
@media (width < 44rem), (orientation: portrait) {
  .portrait > svg { position: static; height: auto; max-height: max(44vh, 22rem); }
}

@media (width >= 44rem) and (orientation: portrait) {
  .stage {
    grid-template: "story" auto "valley" minmax(9.5rem, 1fr) "portrait" auto / minmax(0, 1fr);
    background: linear-gradient(#33285a, #6d3f72 7rem, #d9736a 12rem, #ffc47d 17rem);
  }

  .story { padding: 0.6rem 0.75rem 0; }
  .portrait { margin-top: -1.25rem; }
}

/* The phone has only a strip of it. */
@media (width < 44rem) {
  .stage {
    --valley-zoom: 1.4;
    grid-template: "story" auto "valley" minmax(6.25rem, 1fr) "portrait" auto / minmax(0, 1fr);
    background: linear-gradient(#33285a, #6d3f72 3rem, #d9736a 7rem, #ffc47d 11rem);
  }

  .story { padding: 0 0.75rem; }
  .portrait { margin-top: -0.75rem; }
}

/* A sideways phone gives the crest its whole height, and keeps it still while the controls scroll by. */
@media (width >= 44rem) and (height < 30rem) {
  .page { grid-template-rows: 1fr; }
  .page > header { position: absolute; inset: 0 0 auto 60%; z-index: 2; }
  .page > main { display: block; }
  .stage { position: sticky; top: 0; grid-template-rows: auto minmax(6.25rem, 1fr) 6rem; min-height: 100svh; }
  .story { padding: 2.5rem 0.75rem 0; }
  .portrait { grid-row: 1 / -1; }
}

/* ---- The story and a stray's field, which are both on the stage and in the afterword below the controls ---- */

.story h2 { margin: 0 0 0.25rem; font: italic 700 2rem var(--font-heading); }
.story > p { max-width: 30rem; margin: 0; font-size: 1rem; line-height: 1.45; }
.afterword h2 { margin: 0.5rem 0 0.25rem; font: italic 700 1.25rem var(--font-heading); }
.afterword > p { margin: 0; font-size: 0.9rem; }

/* Every window matches just one of the next three, which hide the spare copies. */

/* Any window but a phone has both on the stage. */
@media (width >= 44rem) and (height >= 30rem) {
  .afterword { display: none; }
}

/* A tall phone has just the field below, so that it stays put when a keyboard shortens the window. */
@media (width < 44rem) and (height >= 49rem) {
  .story > .stray-form, .afterword > :is(h2, p), .afterword:not(:has(.stray-form)) { display: none; }
}

/* A short or sideways phone has both below. */
@media (width < 44rem) and (height < 49rem), (height < 30rem) {
  .story > :is(h2, p, .stray-form) { display: none; }
}

/* The story's type is smaller in a middling window, and its heading is smaller still on a phone. */
@media (width < 68rem) {
  .story > p { font-size: 0.9rem; }
}

@media (width >= 44rem) and (width < 68rem) {
  .story h2 { font-size: 1.5rem; }
}

@media (width < 44rem) {
  .story h2 { margin-top: 0.3rem; font-size: 1.25rem; }
}

/* ---- The controls ---- */

.console {
  display: grid;
  grid-template: "tray calls chart" / minmax(0, 29rem) minmax(12rem, 1fr) minmax(0, 31rem);
  align-items: center;
  gap: 1rem 2rem;
  padding: 0.75rem max(1.25rem, 50vw - 46rem);
}

.calls { grid-area: calls; display: grid; justify-content: center; gap: 0.7rem 0; }
.calls .honk { grid-column: span 2; }

.honk {
  height: auto;
  padding: 0.9rem 2.4rem;
  border-width: var(--button-outline);
  border-radius: 3rem;
  background: var(--passage);
  box-shadow: 0 5px 0 #b46a1c;
  color: var(--ink);
  font: italic 700 2rem / 1.1 var(--font-heading);
}

.honk.ready { animation: beckon 1.3s ease-out 8; }
.honk:hover { background: #ffc463; }
.honk:active { translate: 0 3px; box-shadow: 0 2px 0 #b46a1c; }

@keyframes beckon {
  from { box-shadow: 0 5px 0 #b46a1c, 0 2px 0 0 #ffb238cc; }
  to { box-shadow: 0 5px 0 #b46a1c, 0 2px 0 18px #ffb23800; }
}

/* A middling window puts the Honk button under the tools. */
@media (width >= 44rem) and (width < 68rem) and (height >= 30rem) {
  .console { grid-template: "tray chart" "calls chart" / minmax(0, 1fr) minmax(0, 1fr); gap: 0.5rem 1.5rem; }
  .calls { display: flex; flex-wrap: wrap; align-items: center; gap: 0.4rem; }
  .honk { padding: 0.5rem 2.2rem; font-size: 1.6rem; }
}

/* A phone mixes the parts of the tray, the calls and the chart, so that all that's needed for play comes first. */
@media (width < 44rem), (height < 30rem) {
  .console {
    grid-template: "pitches pitches pitches" 2.75rem "undo honk ask" 3.25rem / minmax(0, 1fr) auto minmax(0, 1fr);
    gap: 0 0.25rem;
    padding: 0 0.75rem 0.75rem;
  }

  .console :is(.tray, .history, .calls, .chart) { display: contents; }
  .console :is(.tools, .tray > p, .chart > svg, .sums, .afterword) { grid-column: 1 / -1; margin-top: 0.4rem; }
  .console :is(.chart > svg, .sums, .afterword) { order: 2; }
  .console :is(.history > button, .listen) { order: 1; height: 2.5rem; padding-inline: 0.25rem; font-size: 0.8rem; white-space: normal; }
  .console .pitches { grid-area: pitches; }
  .console :is(.history > .undo, .ask) { height: 2.75rem; font-size: 0.95rem; }
  .console .undo { grid-area: undo; }
  .console .ask { grid-area: ask; }
  .console .honk { grid-area: honk; align-self: start; margin-top: 0.1rem; padding: 0.45rem 1.5rem; font-size: 1.5rem; }
}

/* Held sideways, it has them in a column beside the crest. */
@media (width >= 44rem) and (height < 30rem) {
  .console { position: relative; z-index: 1; margin: -6rem 0 0 60%; background: var(--night); }
  .console .tools button { font-size: 0.65rem; }
}

/* ---- The player's preferences ---- */

@media (prefers-reduced-motion: reduce) {
  .page * { animation: none !important; transition: none !important; }
}

@media (forced-colors: active) {
  :root { --button-outline: 1px; }
  .levels [role="tab"][aria-selected="true"] { box-shadow: inset 0 0 0 2px Highlight; }

  /* The browser would choose these colors too, but Chromium doesn't redraw when only a forced color changes. */
  button:where(:not([aria-pressed="true"])) { border-color: ButtonText; }
  button:where(:not([aria-pressed="true"]):is(:hover, :focus)) { border-color: Highlight; }
}
