.page {
  max-width: 92rem;
  margin: auto;
  padding: 0 clamp(0.5rem, 2vw, 1.5rem) 1.5rem;
  color: inherit;
  background: none;
}

header { display: flex; flex-wrap: wrap; align-items: center; gap: 0.4rem; padding: 0.8rem 0.2rem }
h1 { margin: 0 auto 0 0; font-size: 1.8rem; font-style: italic; font-weight: normal; letter-spacing: 0 }

main { display: grid; grid-template-columns: minmax(0, 1fr) 19.5rem; gap: 1rem }

@media (max-width: 980px) {
  main { grid-template-columns: minmax(0, 1fr) }
}
