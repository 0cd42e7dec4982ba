.hide { fill: var(--hide); }
.belly, .jaw { fill: var(--belly); }
.bill { fill: #f6d58a; }
.lower { fill: #dfb264; }
.crest { fill: var(--crest); stroke: var(--crest); stroke-width: 30; stroke-linejoin: round; }

.stripes, .freckles, .crease {
  fill: none;
  stroke: var(--markings);
  stroke-linecap: round;
  stroke-width: 10;
}

.crease { stroke: var(--ink); stroke-width: 4; }

.white { fill: #fff6df; stroke: var(--markings); stroke-width: 5; }
.pupil { fill: var(--ink); }
.glint { fill: white; }
.eye { animation: blink 6s infinite; }

@keyframes blink {
  95%, 100% { transform: none; }
  97.5% { transform: scaleY(0.08); }
}

.wave {
  fill: none;
  stroke: var(--cream);
  stroke-width: 8;
  stroke-linecap: round;
  opacity: 0;
  pointer-events: none;
  animation: spread 0.95s ease-out;
}

@keyframes spread {
  from { scale: 0.15; opacity: 1; }
  60% { opacity: 0.7; }
  to { scale: 1.7; }
}
