.ruled-out ul { display: grid; gap: 0.3rem; margin: 0; padding: 0; list-style: none }
.ruled-out li { display: grid; grid-template-columns: 9.5rem 1fr; color: var(--muted-foreground) }
.ruled-out b { color: var(--foreground); font-weight: 500; overflow-wrap: anywhere }

/* On a phone's cards, the badge has no column heading to explain it. */
@media (max-width: 600px) {
  .badge::after { content: "to measure" }
}
