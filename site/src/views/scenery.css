g { --land: light-dark(#f3eee0, #23251f); --water: light-dark(#b5d9e6, #1b3644) }

.land { fill: var(--land) }
.contour { fill: light-dark(#b7c47f24, #7f8f4a1c); stroke: light-dark(#c9c497, #434930); stroke-width: 3 }
.park { fill: light-dark(#d5e6bc, #263622) }
.trees { stroke: light-dark(#bcd6a0, #30472b); stroke-width: 40; stroke-linecap: round }
.water { fill: var(--water) }
.sea { stroke: light-dark(#efe0b4, #3a3626); stroke-width: 90; paint-order: stroke }
.river { fill: none; stroke: var(--water); stroke-width: 130 }
.track { fill: light-dark(#d5e6bc, #263622); stroke: light-dark(#e3b39d, #5c3c30); stroke-width: 24 }
.houses { fill: light-dark(#e5dcc6, #2e3029) }

.curb, .street { fill: none; stroke-linecap: round; stroke-linejoin: round }
.curb { stroke: light-dark(#d0c6ad, #1a1b17); stroke-width: 32 }
.curb.kind-main_road { stroke: light-dark(#d9c288, #1a1b17); stroke-width: 42 }
.curb.kind-footpath { stroke: light-dark(#fbf8ee, #30332a); stroke-width: 20 }
.street { stroke: light-dark(#fff, #484b43); stroke-width: 24 }
.street.kind-main_road { stroke: light-dark(#fdeeb8, #6a6242); stroke-width: 34 }
.street.kind-footpath { stroke: light-dark(#a79c7e, #74786a); stroke-width: 6; stroke-dasharray: 10 16 }

.names { pointer-events: none; user-select: none; text-anchor: middle }
.street-name, .landmark, .spot text { stroke: var(--land); stroke-width: 7; stroke-linejoin: round; paint-order: stroke }
.street-name, .scale-name { font-size: 33px; fill: light-dark(#6b6450, #a9ab9c) }
.landmark { font: italic 600 40px var(--font-heading); fill: light-dark(#4c5a48, #c5cfb8); stroke-opacity: 0.5 }
.spot { font-size: 33px; font-weight: 600; fill: light-dark(#3d382b, #e2e3d6) }
.spot circle { stroke: var(--land); stroke-width: 6 }
.scale { fill: none; stroke: light-dark(#55707c, #8fb0bf); stroke-width: 4 }
