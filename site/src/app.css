.page {
  max-width: 92rem;
  margin: auto;
  padding: 0 clamp(0.5rem, 2vw, 1.5rem) 1.5rem;
  color: inherit;
  background: none;
}

header { display: flex; flex-wrap: wrap; align-items: center; gap: 0.4rem; padding: 0.6rem 0.2rem }
hgroup { flex: 1 }
h1 { margin: 0; font: italic clamp(1rem, 5vw, 1.8rem) / 1.1 var(--font-sans); letter-spacing: 0 }
hgroup p { margin: 0; font-size: 0.95rem; line-height: 1.2; color: var(--faded) }

main { display: grid; grid-template-columns: minmax(0, 1fr) 19.5rem; gap: 1rem }

@media (max-width: 980px) {
  main { grid-template-columns: minmax(0, 1fr) }
}

@media (max-width: 620px) {
  header { gap: 0.4rem 0 }
  hgroup { display: contents }
  h1 { flex: 1 }
  hgroup p { order: 2; font-size: 0.85rem }
}
