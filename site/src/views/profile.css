svg { display: block; width: 100%; overflow: visible; cursor: crosshair; touch-action: pan-y }
text { fill: var(--muted-foreground); font-size: 35px }
.pointed { fill: var(--foreground); font-weight: 600 }
.hill { fill: var(--measured); fill-opacity: 0.13 }
.rule { stroke: var(--border); stroke-width: 3 }
.slope { stroke: var(--measured); stroke-width: 8; stroke-linecap: round }
.slope.estimated { stroke: var(--estimated) }
.cursor { stroke: var(--foreground); stroke-width: 4 }
.runner { fill: #ff2d87; stroke: #ff2d8755; stroke-width: 56 }
