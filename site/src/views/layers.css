.layers {
  grid-column: 1 / -1;
  display: grid;
  grid-template-columns: 10rem 1fr 1fr 1.75fr;
  gap: 0.4rem 1.5rem;
  padding: 0.7rem 1.2rem 0.9rem;
  border-radius: 10px;
  background: #120c08a0;
  box-shadow: inset 0 2px 8px #000a, 0 1px 0 #fff1;
}

.legend { grid-area: 2 / 2 / auto / 4 }

h2 { margin: 0 0 0.3rem; font: italic 0.95rem / 1.5 var(--font-sans); letter-spacing: 0; color: var(--faded) }

.thicknesses { display: grid; grid-template-columns: repeat(var(--columns), 1.8rem); gap: 2px }
.thicknesses button {
  display: grid;
  place-content: center;
  height: 1.8rem;
  min-height: 0;
  padding: 0;
  border-radius: 2px;
  background: #4a392b;
}
.thicknesses button:hover { background: #6b533d }
.thicknesses button[aria-pressed="true"] { color: var(--ink); background: var(--brass) }

ol { display: flex; flex-wrap: wrap; gap: 0.5rem; margin: 0; padding: 0; list-style: none }
li { display: grid; grid-template-columns: 1rem 3.4rem; margin: 0; font-size: 0.85rem; counter-increment: layer }
li::before { content: counter(layer); grid-row: span 2; align-self: center; color: var(--faded) }
li span { text-align: center; color: var(--ink) }

.sheet-front { background: var(--paper-front) }
.sheet-back { background: var(--paper-back) }
li .print-blank { color: #625c52 }
li .print-address { font-weight: bold }
li .print-stamp { font-weight: bold; color: var(--stamp) }
li .print-seal { font-weight: bold; color: var(--wax) }
li .print-gossip { font-style: italic; color: var(--gossip) }
li .print-hole {
  grid-row: span 2;
  display: grid;
  place-content: center;
  min-height: 2.4rem;
  border: 3px solid var(--paper-front);
  color: var(--paper-front);
}

@media (max-width: 980px) {
  .layers { grid-template-columns: 1fr 1fr; gap: 1rem 0.8rem; padding-inline: 0.8rem }
  .contents { grid-area: 1 / 2 }
  .legend { grid-area: auto / 1 / auto / -1 }
}
