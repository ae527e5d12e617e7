.postmark {
  position: absolute;
  inset: auto 0.6rem 0.6rem auto;
  width: 27%;
  rotate: -14deg;
  filter: drop-shadow(0 2px 4px #0008);
}
.postmark circle { fill: none; stroke: var(--wax); stroke-width: 1.4 }
.postmark .label { fill: #fffdf5; stroke: none }
.postmark path { fill: none }
.postmark text { fill: var(--wax); font-weight: bold; text-anchor: middle }
.town { font-size: 9px; letter-spacing: 2px }
.postage { font-size: 18px }

.delivery { display: grid; grid-template-columns: 1fr 17rem; align-items: start; gap: 1rem 1.3rem }

article { padding: 0.8rem 1.1rem; background: #fffaec; box-shadow: 0 2px 6px #0004 }
h2 { margin: 0 0 0.3rem; font-size: 1.05rem; letter-spacing: 0 }
p { margin: 0; font-style: italic; line-height: 1.35; color: var(--gossip) }
.body { white-space: pre-wrap; overflow-wrap: anywhere }
.signature { text-align: right }

ul { display: grid; gap: 0.5rem; margin: 0; padding: 0; list-style: none }
li { display: flex; align-items: center; gap: 0.6rem; margin: 0; font-size: 1.15rem; color: #62543f }
li :global(svg) { width: 1.7rem; height: 1.7rem; stroke-width: 1.3 }
.won { color: var(--ink) }
.won :global(svg) { fill: #f3b922 }

@media (max-width: 980px) {
  .delivery { grid-template-columns: 1fr }
  ul { grid-auto-flow: column; order: -1 }
  li { flex-direction: column; gap: 0; font-size: 0.95rem }
}

@media (prefers-reduced-motion: no-preference) {
  .postmark { animation: thump 0.25s 0.5s ease-in backwards }
  .won :global(svg) { animation: thump 0.25s 0.9s ease-in backwards }
  .won:nth-child(2) :global(svg) { animation-delay: 1.1s }
  .won:nth-child(3) :global(svg) { animation-delay: 1.3s }
}

@keyframes thump {
  from { scale: 2.4; opacity: 0 }
}
