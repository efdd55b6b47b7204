.ruled-out ul { display: grid; gap: 0.3rem; margin: 0; padding: 0; list-style: none }
.ruled-out li { display: grid; grid-template-columns: 9.5rem 1fr; color: var(--muted-foreground) }
.ruled-out b { color: var(--foreground); font-weight: 500; overflow-wrap: anywhere }

/* Seven columns only fit beside the card if they're close, and their headings and "about" wrap. */
@media (min-width: 601px) {
  .finalists :global(:is(th, td):not(:first-child)) { padding-inline-start: 0 }
  .finalists :global(:is(th:nth-child(n + 3) button, td:last-child)) { white-space: normal }
  .finalists :global(thead button) { line-height: 1.2; text-align: inherit }
}
.figure { white-space: nowrap }

/* On a phone's cards, the badge has no column heading to explain it. */
@media (max-width: 600px) {
  .badge::after { content: "to measure" }
}
