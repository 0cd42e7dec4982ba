.verdict {
  display: flex;
  align-items: center;
  justify-content: space-between;
  gap: 0.75rem;
  max-width: 30rem;
  margin-top: 0.7rem;
  padding: 0.5rem 0.9rem;
  border-radius: 14px;
  background: #221a2ea6;
  transition: background 0.4s, color 0.4s;
}

/* A button's outline takes no room from the words, which only just fit on a phone. */
p { margin: 0 calc(-2 * var(--button-outline)) 0 0; font-size: 0.95rem; line-height: 1.35; }
strong { display: block; }

.accepted { background: var(--cream); color: var(--ink); }
button { flex: none; border-width: var(--button-outline); background: var(--night); color: var(--cream); }
button:hover { background: #43345a; }

/* Each button keeps its own corner, so that pressing one again and again never lands on another. */
.hinting { display: grid; grid-template: 1fr auto / minmax(0, 1fr) auto; gap: 0.25rem 0; min-height: 5.75rem; }
.hinting p { grid-area: 1 / 1 / 3; }
.hinting:has(.show) p { grid-row-end: 2; }
.show { grid-area: 2 / 1; justify-self: start; }
.do { grid-area: 1 / 2; align-self: start; margin-left: 0.5rem; }
.hinting .next { grid-area: 2 / 2; margin-left: 0.5rem; }
.show, .do { background: #b9ccff; color: var(--ink); }
.show:hover, .do:hover { background: #d5e0ff; }

@media (width < 68rem), (orientation: portrait), (height < 30rem) {
  .hinting p { font-size: 0.8rem; line-height: 1.17; }
}

/* Here the box keeps its size, so that the crest doesn't move under a finger when the words change. */
@media (width < 44rem), (orientation: portrait), (height < 30rem) {
  .verdict { height: 5.25rem; min-height: 0; margin-top: 0.25rem; padding: 0.25rem 0.6rem; }
  p { font-size: 0.85rem; line-height: 1.25; }
  .hinting p { align-self: center; }
  .hinting button { padding-inline: 0.6rem; }
}

/* A narrower box needs more lines. */
@media (width < 24rem), (width >= 44rem) and (height < 30rem) {
  .verdict { height: 6.5rem; }
}
