figure { margin: 0 }
figcaption { margin: 0 0 0.3rem; font-size: 0.95rem; font-style: italic; color: var(--faded) }
svg { display: block; width: 100%; max-height: 8rem }
small { display: block; text-align: center; font-size: 0.8rem; line-height: 1.2; color: var(--brass) }

.key { display: flex; flex-wrap: wrap; justify-content: center; gap: 0 0.7rem; margin: 0; padding: 0; list-style: none }
.key li { display: flex; align-items: center; gap: 0.35rem; margin: 0; font-size: 0.85rem; color: var(--faded) }
.key svg { width: 1.3rem }

path { fill: none; stroke: var(--paper-front); stroke-width: 1.8; stroke-linecap: round }
.gap { stroke: #a08b6a; stroke-width: 1.4; stroke-dasharray: 0 4 }
.chosen { fill: #e0b6611f }

.ink-blank { fill: none }
.ink-address { fill: var(--brass) }
.ink-stamp { fill: #35b9ad }
.ink-seal { fill: #e84a3c }
.ink-gossip { fill: #d98be0 }
