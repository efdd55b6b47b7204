.old-route, .casing, .piece, .arrow, .glyph { fill: none; stroke-linecap: round; stroke-linejoin: round }
.old-route { stroke: light-dark(#6d7f9c, #9aa9c2); stroke-width: 13; stroke-dasharray: 0 26 }
.casing { stroke: var(--card); stroke-width: 32 }
.piece { stroke: var(--measured); stroke-width: 19 }
.piece.estimated { stroke: var(--estimated); stroke-dasharray: 28 8; stroke-linecap: butt }
.arrow { stroke: var(--card); stroke-width: 5 }

.sign { stroke: var(--card); stroke-width: 7; stroke-linejoin: round }
.marshal { fill: var(--marshal) }
.sharp { fill: #ffd43b; stroke: #4a3b00; stroke-width: 5 }
.flag { fill: var(--start) }
.cone { fill: var(--foreground) }
.glyph { stroke: var(--card); stroke-width: 7 }
.old-nail { fill: none; stroke: var(--foreground); stroke-width: 6; stroke-dasharray: 13 10 }

.leader { stroke: var(--foreground); stroke-width: 5 }
.pin { fill: var(--foreground); stroke: var(--card); stroke-width: 4 }
.plate { fill: var(--card); stroke: var(--foreground); stroke-width: 4 }
.tag { color: var(--measured) }
.tag.unit-mile { color: light-dark(#a3246c, #f59ac9) }
.tag :is(circle, rect) { fill: var(--card); stroke: currentColor; stroke-width: 6 }
.tag text { fill: currentColor; font-size: 35px; font-weight: 700; text-anchor: middle }
.tag.set :is(circle, rect) { fill: currentColor; stroke: var(--card) }
.tag.set text { fill: var(--card) }
.tag.provisional :is(circle, rect) { stroke: var(--estimated); stroke-dasharray: 16 7 }

.legend {
  display: flex;
  flex-wrap: wrap;
  gap: 0.2rem 0.7rem;
  margin: 0;
  padding: 0.45rem 0.7rem;
  color: var(--muted-foreground);
  font-size: 0.7rem;
  list-style: none;
}
.legend li { display: flex; align-items: center; gap: 0.2rem; margin: 0 }
.legend svg { width: 1.05rem }
