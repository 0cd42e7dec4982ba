.board { display: block; overflow: visible; user-select: none; }

/* A finger carves on the dinosaur, and scrolls beside it, since the picture can fill a short window. */
.dinosaur { touch-action: none; }

.bone { fill: var(--bone); stroke: #0003; stroke-width: 5; paint-order: stroke; }
.socket { fill: var(--socket); stroke: var(--socket); stroke-width: 5; stroke-linejoin: round; }
.cell { --socket: #e9d5ae; cursor: pointer; }
.fossil { --socket: #a39ba6; }

.good:not(.fossil) { --socket: #bfe6a0; }
.good.fossil { --socket: #86ab86; }
.mark { fill: none; stroke: #1d6b35; stroke-width: 4; stroke-linejoin: round; }

.cell:focus { outline: none; }
.cell:focus-visible .socket { stroke: #2447d8; }

.step { pointer-events: none; --loose: #8fb0ff; --wall: #2447d8; }
.veil { scale: 0.88; fill: #fffa; stroke: #2447d8; stroke-width: 4; stroke-dasharray: 7 5; stroke-linejoin: round; }
.faint, .cross { opacity: 0.6; }
.cross { stroke: #2447d8; stroke-width: 7; stroke-linecap: round; }

.piece { pointer-events: none; }
.turned { animation: turn 0.16s ease-out; }

@keyframes turn {
  from { rotate: -60deg; }
}

@media (hover: hover) {
  .cell:hover .socket { fill: color-mix(in oklab, var(--socket), white 35%); }
}

.duct { fill: none; stroke: var(--wall); stroke-width: 28; }
.air { stroke-width: 21; transition: stroke 0.2s; }
.passage { stroke: var(--passage); }
.blocked { stroke: var(--blocked); }
.loose { stroke: var(--loose); }
.nostril { fill: var(--ink); stroke: var(--markings); stroke-width: 4; }

.breath {
  fill: none;
  stroke: #fffb;
  stroke-width: 6;
  stroke-linecap: round;
  stroke-dasharray: 0 24;
}

.blowing .breath { animation: breathe 0.12s linear 10; }

@keyframes breathe {
  to { stroke-dashoffset: 24; }
}

text { fill: var(--ink); font-size: 16px; font-weight: 700; letter-spacing: 0.04em; }

/* A honk runs through the tubes that are connected to the throat. */
.blowing .cell :global(:is(.air, .bulb):not(.loose)) {
  animation: ring 0.45s calc(var(--steps) * 25ms) 2;
}

@keyframes ring {
  40% { stroke: white; }
}
