path { fill: none; stroke: var(--measured); stroke-linecap: round; stroke-linejoin: round }
.on-file { stroke-width: 12; opacity: 0.35 }
.open-file { stroke-width: 26 }
