@import "stet/look";

@palette { color: #d9a94c; gray: warm }

:root {
  --font-sans: "Iowan Old Style", "Palatino Linotype", Palatino, Georgia, "Liberation Serif", serif;
  --font-heading: var(--font-sans);
  --font-size: 1.0625rem;

  --walnut: #221813;
  --leather: #1f4237;
  --brass: #e0b661;
  --faded: #c4bba3;
  --paper-front: #f8eed6;
  --paper-back: #d3e2ea;
  --ink: #2b2118;
  --gossip: #7b2382;
  --wax: #b02a26;
  --stamp: #17706b;
}

body {
  color: var(--paper-front);
  background:
    radial-gradient(ellipse at 40% 0, #8a5a2b38, transparent 70%),
    repeating-linear-gradient(1deg, #0000 0 7px, #00000014 7px 9px, #0000 9px 23px),
    var(--walnut);
  min-height: 100dvh;
}
