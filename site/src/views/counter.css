aside { display: flex; flex-direction: column; gap: 0.9rem; padding: 1.1rem }

.carrier { flex: 1; display: grid; gap: 0.6rem }

/* It's always the size of his longest remark, so that nothing moves when he says another. */
.speech { min-height: 5.6rem }
.speech::before { content: attr(data-longest); visibility: hidden }
.speech span { position: absolute; inset: 0; display: grid; place-content: center; padding: inherit }

figure { display: grid; justify-items: center; margin: 0 }
figcaption {
  justify-self: stretch;
  margin: 0;
  padding-top: 0.2rem;
  border-top: 3px double var(--ink);
  text-align: center;
  font-variant: small-caps;
  font-size: 1rem;
  color: inherit;
}

ul { display: grid; gap: 0.35rem; margin: 0; padding: 0; list-style: none }
li { display: flex; align-items: center; gap: 0.45rem; margin: 0 }
li small { margin-left: auto; font-size: 0.9rem; font-style: italic; white-space: nowrap; color: var(--wax) }
.done, .done small { color: #1c6636 }

/* A line that wrapped as it changed would move the button below it. */
@media (width > 620px) {
  li { white-space: nowrap }
}

/* He grows to fill whatever height the letter beside him needs. */
@media (width > 980px) {
  .carrier { grid-template-rows: auto 1fr }
  figure { grid-template-rows: minmax(12.5rem, 1fr) auto }
  figure :global(svg) { height: 0; min-height: 100% }
}

@media (max-width: 980px) {
  .carrier { grid-template-columns: 1fr 5.5rem; align-items: center; gap: 1rem }
  figcaption { display: none }
}

@media (620px < width <= 980px) {
  aside { display: grid; grid-template-columns: 1.2fr minmax(16.5rem, 1fr); column-gap: 2rem }
  .carrier { grid-row: span 2; align-content: center }
}

/* A phone has this button among the tools, which stay in view. */
@media (max-width: 620px), (max-width: 980px) and (max-height: 500px) {
  button { display: none }
}
