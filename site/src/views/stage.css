section { container-type: inline-size; display: flex; flex-direction: column }

h3 { margin: 0; text-align: center; font-size: 1.1rem; letter-spacing: 0.03em; color: var(--brass) }
h3 small { margin-left: 0.3em; font: italic 0.95rem var(--font-sans); letter-spacing: 0; color: var(--faded) }

.stage { position: relative; flex: 1; user-select: none; -webkit-user-select: none }
.handles { position: absolute; inset: 0; margin: auto }

.handle {
  --size: clamp(26px, 7.4cqw, 36px);
  --along: calc(var(--depth) - var(--size) / 2);
  --beside: calc(-1.4cqw - var(--size));
  position: absolute;
  display: grid;
  place-content: center;
  width: var(--size);
  height: var(--size);
  min-height: 0;
  padding: 0;
  border: 1px solid #e0b66190;
  border-radius: 50%;
  color: var(--brass);
  background: #102a22;
  transition: background 0.15s, opacity 0.2s;
}
.handle:focus-visible { color: var(--ink); background: var(--brass) }
@media (hover: hover) {
  .handle:hover { color: var(--ink); background: var(--brass) }
}

.paired { --along: calc(var(--depth) - var(--size) - 1px) }
.from-left { left: var(--along); top: var(--beside) }
.from-right { right: var(--along); top: var(--beside); transform: scaleX(-1) }
.from-top { top: var(--along); left: var(--beside); transform: scaleX(-1) rotate(90deg) }
.from-bottom { bottom: var(--along); left: var(--beside); transform: rotate(-90deg) }

/* This also stops a double click from making two folds. */
.moving .handle { opacity: 0; pointer-events: none; transition: none }
