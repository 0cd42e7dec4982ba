.valley { position: absolute; inset: 0; width: 100%; height: 100%; overflow: visible; pointer-events: none; }

/* Where the valley is only a strip, its sky goes behind the herd's advice, so the herd needn't shrink. */
.scene { scale: var(--valley-zoom, 1); transform-origin: 260px 345px; }

.herd { transition: translate 2.4s 0.5s ease-in-out, scale 2.4s 0.5s ease-in-out; }

.shadow { fill: #0003; }
.body { fill: var(--hide); stroke: var(--markings); stroke-width: 2; }
.behind { filter: brightness(0.72); }
.leg { fill: color-mix(in oklab, var(--hide) 92%, var(--ink)); }
.far { fill: var(--markings); }
.stripes { fill: none; stroke: var(--markings); stroke-width: 6; stroke-linecap: round; }

.stirred .leg { animation: stride 0.4s var(--lag) ease-in-out 8 alternate; }
.stirred .leg:is(.far:not(.fore), .fore:not(.far)) { animation-direction: alternate-reverse; }
.glad:not(.stirred) .duckbill { animation: hop 0.3s calc(var(--lag) + 400ms) ease-out 8 alternate; }

@keyframes stride {
  from { rotate: -13deg; }
  to { rotate: 13deg; }
}

@keyframes hop {
  to { translate: 0 -14px; rotate: 4deg; }
}
