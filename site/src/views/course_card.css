header { display: block; margin: 0 }
h2 { margin: 0; font: 700 1.45rem/1.15 var(--font-heading); overflow-wrap: anywhere }

.length { display: flex; flex-wrap: wrap; align-items: center; gap: 0 0.6rem; margin: 0.25rem 0 0 }
.length b { color: var(--measured); font-size: 1.7rem; letter-spacing: -0.02em }

dl { display: flex; justify-content: space-between; margin: 0; padding: 0.55rem 0; border-block: 1px solid var(--border) }
dl div { display: block }
dt { color: var(--muted-foreground); font-size: 0.75rem }
dd { margin: 0; font-size: 1.1rem; font-weight: 600 }
