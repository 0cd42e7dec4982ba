.verdict {
  display: flex;
  align-items: center;
  justify-content: space-between;
  gap: 0.75rem;
  max-width: 30rem;
  margin-top: 0.7rem;
  padding: 0.5rem 0.9rem;
  border-radius: 14px;
  background: #221a2ea6;
  transition: background 0.4s, color 0.4s;
}

p { margin: 0; font-size: 0.95rem; line-height: 1.35; }
strong { display: block; }

.accepted { background: var(--cream); color: var(--ink); }
button { flex: none; border: 0; background: var(--night); color: var(--cream); }
button:hover { background: #43345a; }

/* Here the crest is below this box, and mustn't move under a finger when the words change. */
@media (width < 44rem), (orientation: portrait) {
  .verdict { height: 3.9rem; margin-top: 0.4rem; padding-block: 0; }
  p { font-size: 0.85rem; line-height: 1.25; }
}
