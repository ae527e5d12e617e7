nav { display: grid; grid-auto-flow: column; gap: 0.3rem; margin-right: 0.6rem }

/* Each letter is a stamp, whose perforations are a dotted outline in the desk's color. */
a {
  display: grid;
  place-content: center;
  width: 2.4rem;
  height: 2.8rem;
  border-radius: 0;
  outline: 4px dotted #2b1e15;
  outline-offset: -2px;
  color: var(--paper-front);
  background: #5c4735;
  font-weight: bold;
  line-height: 1;
  text-align: center;
  text-decoration: none;
  transition: rotate 0.15s;
}
.delivered { background: var(--stamp) }
.stars { margin-top: 0.2rem; font-size: 0.6rem; color: #ffd970 }
[aria-current] .stars { color: var(--stamp) }
a:hover { rotate: -5deg }
a:focus-visible { outline: 2px solid var(--brass); outline-offset: 1px }
a[aria-current] { color: var(--ink); background: var(--paper-front); rotate: -5deg }

small { margin-left: auto; padding-left: 1rem; color: var(--faded) }

@media (max-width: 1080px) {
  nav { order: 1; width: 100%; grid-auto-columns: minmax(0, 2.4rem); gap: 0.15rem; margin: 0 }
  a { width: auto }
}

/* Where one row won't fit, two rows of eight take up the room that a row of ten would. */
@media (width <= 620px), (1080px < width < 1480px) {
  nav {
    grid-auto-flow: row;
    grid-template-columns: repeat(8, minmax(0, 1fr));
    gap: 0.15rem;
    margin-block: -0.2rem;
  }

  a {
    grid-auto-flow: column;
    align-items: center;
    gap: 1px;
    width: auto;
    height: 1.5rem;
    outline-width: 3px;
    font-size: min(0.95rem, 4vw);
  }
  .stars { margin: 0; font-size: min(0.6rem, 2.2vw) }
}

@media (1080px < width < 1480px) {
  nav { width: 26.6rem }
}
