.changes { display: grid; gap: 0.6rem; margin: 0; padding: 0; list-style: none }
li { display: grid; grid-template-columns: auto 1fr; gap: 0.6rem; margin: 0; line-height: 1.35 }
li :global(svg) { margin-top: 0.1rem; color: var(--muted-foreground) }
b { font-weight: 600 }
p { margin: 0; color: var(--muted-foreground) }
