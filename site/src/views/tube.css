.passage { --air: var(--passage); }
.branch { --air: var(--branch); }
.blocked { --air: var(--blocked); }
.loose { --air: var(--loose); }

.wall { fill: none; stroke: var(--wall); stroke-width: 28; }
.air { fill: none; stroke: var(--air); stroke-width: 21; transition: stroke 0.2s; }
.bulb { fill: var(--air); stroke: var(--wall); stroke-width: 3.5; transition: fill 0.2s; }

text {
  fill: var(--ink);
  font-size: 14px;
  font-weight: 700;
  text-anchor: middle;
  dominant-baseline: central;
}

.sample { width: 2.4rem; height: 2.4rem; --wall: transparent; }
.sample .air { stroke-width: 14; }
.sample .bulb { scale: 0.8; }
