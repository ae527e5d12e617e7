figure { margin: 0 }
figcaption { margin: 0 0 0.3rem; font-size: 0.95rem; font-style: italic; color: var(--faded) }
svg { display: block; width: 100%; max-height: 8rem }

path { fill: none; stroke: var(--paper-front); stroke-width: 1.8; stroke-linecap: round }
.chosen { fill: #e0b6611f }

.ink-blank { fill: none }
.ink-address { fill: var(--brass) }
.ink-stamp { fill: #35b9ad }
.ink-seal { fill: #e84a3c }
.ink-gossip { fill: #d98be0 }
