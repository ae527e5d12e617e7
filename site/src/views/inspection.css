.inspection { --edge: clamp(0.8rem, 3vw, 1.3rem); width: min(50rem, 100vw - 1rem) }

.scene { display: grid; grid-template-columns: 1fr 17rem; gap: 1rem 1.3rem }

.lamplight {
  position: relative;
  container-type: inline-size;
  display: grid;
  align-content: center;
  padding-inline: 2.2rem;
  border-radius: 8px;
  background: radial-gradient(#3c6f5b, var(--leather) 75%);
}
.holder { display: grid; place-content: center; perspective: 240cqw }
.packet { display: grid; rotate: -3deg; transform-style: preserve-3d; transition: transform 0.7s }
.packet > div { grid-area: 1 / 1; backface-visibility: hidden; box-shadow: 0 10px 22px #0008 }
.showing-back, .back { transform: rotateY(180deg) }

.carrier { display: grid; align-content: end; gap: 0.8rem; border-bottom: 3px double var(--ink) }
.carrier :global(svg) { max-width: 12rem; margin-inline: auto }
.speech { min-height: 5.6rem }

q { font-style: italic; color: var(--gossip); white-space: pre-wrap; overflow-wrap: anywhere }
.speech q { font-size: 1.4rem }

.overheard h2 { margin: 0; font-size: 1.05rem; font-variant: small-caps; letter-spacing: 0.03em }
.overheard p { margin: 0 }
.overheard q { margin-right: 0.5em }

footer { border-top: 1px solid var(--border) }

/* It's kept away from the buttons that replace it, so that a late click doesn't land on one. */
.skip { margin-right: auto }

@media (max-width: 980px) {
  .inspection { width: min(30rem, 100vw - 1rem) }
  .scene { grid-template-columns: 1fr }
  .carrier { grid-template-columns: 1fr 5.5rem; order: -1; border: none }
}

/* A phone on its side has room for the packet only beside him. */
@media (620px < width <= 980px) and (height <= 500px) {
  .inspection { width: min(44rem, 100vw - 1rem) }
  .scene { grid-template-columns: 1fr 18rem }
  .carrier { align-content: start }
}

@media (prefers-reduced-motion: reduce) {
  .packet { transition: none }
}
