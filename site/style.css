@import "stet/look";

@palette { color: #d9a94c; gray: warm }

:root {
  --font-sans: "Iowan Old Style", "Palatino Linotype", Palatino, Georgia, "Liberation Serif", serif;
  --font-heading: var(--font-sans);
  --font-size: 1.0625rem;

  --walnut: #221813;
  --leather: #1f4237;
  --brass: #e0b661;
  --faded: #c4bba3;
  --paper-front: #f8eed6;
  --paper-back: #d3e2ea;
  --ink: #2b2118;
  --gossip: #7b2382;
  --wax: #b02a26;
  --stamp: #17706b;
}

body {
  color: var(--paper-front);
  background:
    radial-gradient(ellipse at 40% 0, #8a5a2b38, transparent 70%),
    repeating-linear-gradient(1deg, #0000 0 7px, #00000014 7px 9px, #0000 9px 23px),
    var(--walnut);
  min-height: 100dvh;
}

.notepaper {
  --border: #2b211840;
  border-radius: 6px;
  color: var(--ink);
  background: linear-gradient(160deg, #f1e3c3, #e4d0a6);
  box-shadow: 0 6px 24px #0008;
}

dialog::backdrop { background: #120b07d0 }

/* A dialog that hangs from the top, so that what's in it stays put as more comes and goes below.
   Each sets its own width, and its `--edge`, which is its padding. */
.hanging {
  max-width: none;
  max-height: 90dvh;
  margin-top: 6dvh;
  padding: var(--edge) var(--edge) 0;
}

/* Its buttons are always in sight, so giving one the focus scrolls nothing away. */
.hanging footer {
  position: sticky;
  bottom: 0;
  display: flex;
  flex-wrap: wrap;
  justify-content: end;
  gap: 0.5rem;
  margin-inline: calc(-1 * var(--edge));
  padding: 0.6rem var(--edge);
  background: #e4d0a6;
}

.outlined { min-height: 2.7rem; border: 1px solid #2b211880; color: var(--ink); background: #fff4 }
.outlined:hover { background: #fffa }

.sealing-wax {
  min-height: 2.7rem;
  border-color: #701212;
  color: #fff;
  background: linear-gradient(#bb332d, #921e1c);
  font-size: 1.1rem;
}
.sealing-wax:hover { filter: brightness(1.12) }

/* Which way a P.S. runs. Left to themselves, some digits and marks would run from right to left. */
.runs-ltr { direction: ltr; unicode-bidi: isolate }
.runs-rtl { direction: rtl; unicode-bidi: isolate }
.runs-letterless { direction: ltr; unicode-bidi: isolate-override }

/* What the carrier says. The tail points at him: below on a wide screen, and beside on a narrow one. */
.speech {
  position: relative;
  display: grid;
  place-content: center;
  margin: 0;
  padding: 0.6rem 0.9rem;
  border: 2px solid var(--ink);
  border-radius: 1.1rem;
  background: #fffdf5;
  line-height: 1.3;
  text-align: center;
}
.speech::after {
  content: "";
  position: absolute;
  inset: auto auto -9px 24%;
  width: 16px;
  height: 16px;
  border: inherit;
  border-width: 0 2px 2px 0;
  background: inherit;
  rotate: 45deg;
}
@media (max-width: 980px) {
  .speech::after { inset: 55% -9px auto auto; rotate: -45deg }
}
