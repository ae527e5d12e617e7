section { container-type: inline-size; display: flex; flex-direction: column }

h3 { margin: 0; text-align: center; font-size: 1.1rem; letter-spacing: 0.03em; color: var(--brass) }
h3 small { margin-left: 0.3em; font: italic 0.95rem var(--font-sans); letter-spacing: 0; color: var(--faded) }

.stage { position: relative; flex: 1; user-select: none; -webkit-user-select: none }
.handles { position: absolute; inset: 0; margin: auto }

.surface { position: absolute; inset: 0; cursor: grab; touch-action: pinch-zoom }
.surface:active { cursor: grabbing }

.handle {
  --size: clamp(26px, 7.4cqw, 36px);
  --along: calc(var(--depth) - var(--size) / 2);
  --beside: calc(-1.4cqw - var(--size));
  position: absolute;
  display: grid;
  place-content: center;
  width: var(--size);
  height: var(--size);
  min-height: 0;
  padding: 0;
  border: 1px solid #e0b66190;
  border-radius: 50%;
  color: var(--brass);
  background: #102a22;
  transition: background 0.15s, opacity 0.2s;
}
.handle:focus-visible, .aimed .handle, .hinted .handle { color: var(--ink); background: var(--brass) }
@media (hover: hover) {
  .handle:hover { color: var(--ink); background: var(--brass) }
  .handle:hover + .guide { opacity: 1 }
}

.paired { --along: calc(var(--depth) - var(--size) - 1px) }
.from-left .handle { left: var(--along); top: var(--beside) }
.from-right .handle { right: var(--along); top: var(--beside); transform: scaleX(-1) }
.from-top .handle { top: var(--along); left: var(--beside); transform: scaleX(-1) rotate(90deg) }
.from-bottom .handle { bottom: var(--along); left: var(--beside); transform: rotate(-90deg) }

.guide {
  position: absolute;
  border: 0 solid #c07a10;
  background: #e0a03038;
  opacity: 0;
  pointer-events: none;
  transition: opacity 0.15s;
}
.handle:focus-visible + .guide, .hinted .guide { opacity: 1 }
.aimed .guide { opacity: 1; background: none }
.from-left .guide { inset: 0 auto 0 0; width: var(--depth); border-right-width: 3px }
.from-right .guide { inset: 0 0 0 auto; width: var(--depth); border-left-width: 3px }
.from-top .guide { inset: 0 0 auto; height: var(--depth); border-bottom-width: 3px }
.from-bottom .guide { inset: auto 0 0; height: var(--depth); border-top-width: 3px }

.moving .handle { opacity: 0; pointer-events: none; transition: none }
.moving .guide { visibility: hidden }

/* There are no handles below the paper, so a phone can do without most of that margin. */
@media (max-width: 620px) {
  .stage { margin-bottom: -6cqw }
}
