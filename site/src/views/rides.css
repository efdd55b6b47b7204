.ride {
  display: grid;
  grid-template-columns: 1fr auto;
  gap: 0.2rem 0.5rem;
  padding: 0.55rem 0.7rem;
  border-radius: var(--radius);
  background: color-mix(in srgb, var(--estimated) 13%, transparent);
}
.ride > :not(b) { grid-column: 1 / -1 }
.ride b { font-weight: 600 }
.ride p { margin: 0; color: var(--muted-foreground); line-height: 1.35 }

.ride form { display: grid; grid-template-columns: minmax(0, 1fr) auto; gap: 0.4rem; margin-top: 0.25rem }
.ride form small { grid-column: 1 / -1 }
.ride > button { justify-self: start; margin-top: 0.25rem }

.optional { margin-top: 0.4rem; padding-top: 0.45rem; border-top: 1px dashed var(--border) }
.optional > small { display: block; color: var(--muted-foreground); line-height: 1.35 }
