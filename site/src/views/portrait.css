svg { display: block; width: 100%; stroke: #2b1a12; stroke-width: 2; stroke-linejoin: round }

.skin { fill: #f1c6a0 }
.blush { fill: #e0604a; stroke: none; opacity: 0.4 }
.hair { fill: #bdb6ab }
.white { fill: #fffdf5 }
.coat { fill: var(--wax) }
.felt { fill: #27304a }
.braid { fill: var(--brass) }
.strap { fill: #6b4423 }
.mouth { fill: #5b1616; transform-origin: 97px 138px }
.pupil { fill: #2b1a12; stroke: none }
.brow { fill: none; stroke: #6f675c; stroke-width: 4.5; stroke-linecap: round }

.head { transform-origin: 108px 160px }
.head, .hat, .brow, .pupil { transition: transform 0.35s }

.peering .head { transform: rotate(-5deg) }

.gleeful .head { transform: rotate(3deg) }
.gleeful .hat { transform: translateY(-7px) }
.gleeful .brow { transform: translateY(-4px) }
.gleeful .lid, .puzzled .lid { display: none }

.puzzled .head { transform: rotate(8deg) }
.puzzled .far { transform: translateY(5px) }

.sulking .head { transform: rotate(-11deg) translateY(4px) }
.sulking .hat, .sulking .brow { transform: translateY(5px) }
.sulking .pupil { transform: translate(7px, 1px) }

@media (prefers-reduced-motion: no-preference) {
  .peering .pupil { animation: glance 6s infinite }
  .gleeful .mouth { animation: chatter 0.17s infinite alternate }
}

@keyframes glance {
  0%, 78%, 100% { transform: none }
  82%, 95% { transform: translateX(8px) }
}

@keyframes chatter {
  to { transform: scaleY(0.4) }
}
