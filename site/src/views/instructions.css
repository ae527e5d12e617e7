.instructions { width: min(40rem, 100vw - 1rem); max-width: none; line-height: 1.35 }
h2 { font-size: 1.5rem; letter-spacing: 0; outline: none }
p { color: inherit }
ul { display: grid; gap: 0.4rem; margin: 0 0 1rem; padding-left: 1.2rem }
