.tray { grid-area: tray; display: grid; gap: 0.4rem; align-content: center; }
.tools { display: grid; grid-template-columns: repeat(7, minmax(0, 1fr)); gap: 0.2rem; }

.tools button {
  display: grid;
  justify-content: center;
  justify-items: center;
  gap: 0.1rem;
  padding: 0.35rem 0;
  border-radius: 10px;
  background: #ffffff0d;
  font-size: clamp(0.65rem, 2.7vw, 0.75rem);
  white-space: nowrap;
}

.tools button:hover { background: #fff2; }
.tools button[aria-pressed="true"] { background: #fff2; box-shadow: inset 0 0 0 2px var(--passage); }

.picture { display: grid; place-items: center; height: 2.4rem; font-size: 1.4rem; }

.history { order: 1; display: flex; justify-content: center; }
p { margin: 0; color: var(--faded); font-size: 0.8rem; text-align: center; }

/* The browser doesn't force the colors of a picture, or of a button that's pressed. */
@media (forced-colors: active) {
  .tools button[aria-pressed="true"] { background: Highlight; box-shadow: none; }
  .picture { --passage: currentColor; --branch: currentColor; }

  /* These name their colors, since Chromium doesn't redraw a button when only a forced color changes. */
  .history button { border-color: ButtonText; color: ButtonText; transition: none; }
  .history button:disabled { border-color: GrayText; color: GrayText; opacity: 1; }
}
