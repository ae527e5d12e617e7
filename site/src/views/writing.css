.writing {
  --edge: clamp(0.7rem, 3vw, 1.3rem);
  width: min(44rem, 100vw - 1rem);
  scroll-padding-bottom: 7rem;
}

form { display: grid; grid-template-columns: minmax(0, 1fr); gap: 0.6rem; max-width: none }
h2 { margin: 0; font-size: 1.5rem; letter-spacing: 0 }
p { margin: 0; color: inherit; line-height: 1.3 }

.words input { font-size: 1.15rem; font-style: italic; color: var(--gossip); background: #fffdf5 }
.words small { display: block; text-align: right; color: inherit }
.words .over, [role="alert"] { color: #921e1c; font-weight: bold }

fieldset { min-width: 0; margin: 0; padding: 0; border: none }
.sides {
  display: grid;
  grid-template-columns: 1fr 1fr;
  gap: calc(0.8 * var(--edge));
  padding: 0.3rem calc(0.8 * var(--edge)) calc(0.8 * var(--edge));
  border-radius: 8px;
  background: var(--leather);
}
h3 { margin: 0 0 0.2rem; text-align: center; font-size: 1rem; color: var(--brass) }

.sheet { position: relative; aspect-ratio: var(--columns) / var(--rows) }
.blank-face {
  position: absolute;
  left: calc(100% * (var(--column) - 1) / var(--columns));
  top: calc(100% * (var(--row) - 1) / var(--rows));
  display: grid;
  place-content: center;
  width: calc(100% / var(--columns));
  height: calc(100% / var(--rows));
}
.blank-face input { position: absolute; inset: 0; width: 100%; height: 100%; margin: 0; opacity: 0; cursor: pointer }
.blank-face::before { content: ""; position: absolute; inset: 8%; border: 1.5px dashed #7b238290; border-radius: 4px }
.blank-face span { visibility: hidden; font-size: min(1.1rem, 3.2vw); font-style: italic; color: var(--gossip) }
.blank-face:hover::before { background: #d45fb820 }
.blank-face:has(:checked)::before { border: 2px solid var(--gossip); background: #d45fb840 }
.blank-face:has(:checked) span { visibility: visible }
.blank-face:has(:focus-visible) { outline: 3px solid var(--ink); outline-offset: -2px }

/* The reason for a refusal is always in sight, beside the button that was pressed. */
footer { align-items: center; margin-block: 0 }
footer p { flex: 1 16rem }

@media (max-width: 620px) {
  footer p:not(:empty) { flex-basis: 100% }
  footer p:empty { flex: none }
}
