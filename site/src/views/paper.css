.paper { position: absolute; left: 50%; top: 50%; filter: drop-shadow(0 6px 8px #0007) }
.paper div { position: absolute; inset: 0 }

.turning, .flap { transform-style: preserve-3d }
.turning { transform: perspective(260cqw) rotateY(var(--angle)) }
.flap {
  transform: perspective(220cqw) rotate3d(var(--axis), var(--angle));
  transform-origin: var(--hinge);
}

.near, .far { backface-visibility: hidden }
.rest { clip-path: inset(var(--rest-clip)) }
.near { clip-path: inset(var(--near-clip)) }
.far { clip-path: inset(var(--far-clip)); transform: rotateY(180deg) }

.lighting {
  filter: brightness(calc(1 - 0.14 * var(--lift))) drop-shadow(0 1px calc(1px + 18px * var(--lift)) #0009);
}
.onto-back .lighting { z-index: -1 }

/* Only the hinge is clipped. The other sides leave room for the stacks' thickness. */
.from-left {
  --axis: 0, 1, 0;
  --hinge: var(--depth) 50%;
  --rest-clip: -5% -5% -5% var(--depth);
  --near-clip: -5% calc(100% - var(--depth)) -5% -5%;
  --far-clip: -5% -5% -5% calc(100% - var(--depth));
}
.from-right {
  --axis: 0, -1, 0;
  --hinge: calc(100% - var(--depth)) 50%;
  --rest-clip: -5% var(--depth) -5% -5%;
  --near-clip: -5% -5% -5% calc(100% - var(--depth));
  --far-clip: -5% calc(100% - var(--depth)) -5% -5%;
}
.from-top {
  --axis: -1, 0, 0;
  --hinge: 50% var(--depth);
  --rest-clip: var(--depth) -5% -5% -5%;
  --near-clip: -5% -5% calc(100% - var(--depth)) -5%;
  --far-clip: var(--near-clip);
}
.from-bottom {
  --axis: 1, 0, 0;
  --hinge: 50% calc(100% - var(--depth));
  --rest-clip: -5% -5% var(--depth) -5%;
  --near-clip: calc(100% - var(--depth)) -5% -5% -5%;
  --far-clip: var(--near-clip);
}
