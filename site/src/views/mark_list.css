p { margin: 0; line-height: 1.35 }
ol { margin: 0; padding: 0; list-style: none }

li {
  display: grid;
  grid-template-columns: minmax(0, 1fr) auto;
  align-items: center;
  gap: 0.1rem 0.5rem;
  margin: 0;
  padding: 0.4rem 0;
  border-top: 1px solid var(--border);
}
li b { font-weight: 600 }
.lap { white-space: nowrap }
li p { grid-column: 1; color: var(--muted-foreground) }
li > :last-child { grid-area: 1 / 2 / 3 }
