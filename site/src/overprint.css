.overprint { position: absolute; inset: 0; width: 100%; height: 100%; pointer-events: none }

.cleared, .symbol { --ink: #b01e8e }
.waiting { --ink: #b96a00; --dashes: 1.8 1.6; --sample: dashed }
.blocked { --ink: #c2271a; --dashes: 0 1.6; --sample: dotted }

.leg { fill: none; stroke-linecap: round; stroke-linejoin: round; transition: opacity .15s }
/* This keeps a hoped-for route from hiding a permitted one in the same squares. */
.leg.waiting { translate: -1.5px 1.5px }
.faded { opacity: .15 }
.casing { stroke: #fff; stroke-width: 1.5; opacity: .85 }
.line { stroke: var(--ink); stroke-width: .75; stroke-dasharray: var(--dashes, none) }
.cross { fill: var(--ink); stroke: #fff; stroke-width: .45 }

.symbol { fill: #fff; stroke: var(--ink); stroke-width: .5; stroke-linejoin: round }
.symbol text { fill: var(--ink); stroke: none; font-size: 3.2px; font-weight: 700; text-anchor: middle; dominant-baseline: central }
.symbol .several { font-size: 2.2px }

.sample { width: 1.375rem; border-top: 3px var(--sample, solid) var(--ink) }
