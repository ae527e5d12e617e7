svg { display: block; width: 100%; height: 100%; overflow: visible }
text { text-anchor: middle; fill: var(--ink); text-rendering: geometricPrecision }

.edge { fill: #efe3c6; stroke: #6b5d43; stroke-width: 0.35 }
.shadow { stroke: #1c1206; stroke-width: 1.6; opacity: 0.45; filter: blur(1.2px) }
.sheet-front { fill: var(--paper-front); stroke: var(--paper-front); stroke-width: 0.4 }
.sheet-back { fill: var(--paper-back); stroke: var(--paper-back); stroke-width: 0.4 }
.creases {
  fill: none;
  stroke: #8f846c;
  stroke-width: 0.6;
  stroke-dasharray: 2 3;
  stroke-dashoffset: 1;
}

.rim { fill-rule: evenodd }
.bites { fill: none; stroke: #7a5a30; stroke-width: 1.1; stroke-linejoin: round }

.wash { fill: #d45fb8; opacity: 0.19 }
.spoken .wash { fill: #ffd84d; stroke: var(--gossip); stroke-width: 2; opacity: 1 }
.scrap { fill: var(--gossip); font-size: 14.5px; font-style: italic }

/* Accents can be piled on a letter without end, so those are cut off at the square's edge. */
.postscript { clip-path: polygon(-47px -47px, 47px -47px, 47px 47px, -47px 47px) view-box }
.postscript tspan { white-space: pre }

.pen { fill: none; stroke: var(--ink); stroke-linecap: round }
.fine { stroke-width: 0.35 }
.name { font-size: 13.5px; font-weight: bold }
.house { font-size: 10px; font-style: italic }

.stamp-shadow { fill: #0003 }
.perforations {
  fill: #fff;
  stroke: #fff;
  stroke-width: 4.4;
  stroke-dasharray: 0 6;
  stroke-linecap: round;
}
.stamp-ink { fill: var(--stamp) }
.cameo { fill: #0003; stroke: #d9f0e8; stroke-width: 0.8 }
.goose { fill: #fff }
.price { fill: #fff; font-size: 6.5px; font-weight: bold }

.wax { fill: var(--wax) }
.wax-well { fill: #8e1c1b; stroke: #cf4a40; stroke-width: 1.6 }
.wax-relief { fill: #c63c34; stroke: #701212; stroke-width: 0.8 }
.wax-gleam { fill: none; stroke: #fff7; stroke-width: 2; stroke-linecap: round }
