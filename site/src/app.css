.desk { max-width: 112rem; margin: auto; padding: 0.75rem 1rem 2rem }

header { display: flex; align-items: center; gap: 0.75rem; margin-bottom: 0.75rem }
hgroup { display: flex; flex-flow: row wrap; align-items: baseline; gap: 0 1rem }
h1 { font-size: 1.4rem }
.logo {
  display: grid;
  flex: none;
  place-items: center;
  width: 2.1rem;
  height: 2.1rem;
  border-radius: 50%;
  background: var(--measured);
  color: var(--card);
}

main {
  display: grid;
  grid-template-columns: clamp(15rem, 18.5vw, 18rem) minmax(0, 1fr) clamp(19rem, 24vw, 24rem);
  align-items: start;
  gap: 0.75rem;
}
.unreadable { grid-column: 1 / -1; order: -2; margin: 0 }
.middle { display: grid; grid-template-columns: minmax(0, 1fr); gap: 0.75rem }
.lists { padding: 0.15rem 1rem 1rem }
.lists .panel { margin: 0; padding: 0 }

@media (max-width: 1279px) {
  main { grid-template-columns: minmax(0, 1fr) 21rem }
  .race { grid-column: 1 / -1; grid-template-columns: repeat(auto-fit, minmax(13rem, 1fr)) }
}

@media (max-width: 1060px) {
  main { grid-template-columns: minmax(0, 1fr) }
  .middle { display: contents }
  .middle > :global(.plan) { order: -1 }
}

/* An open dialog is printed in place of the desk, which mustn't run on behind it as empty pages. */
@media print {
  .desk:has(:global(dialog[open])) > header,
  .desk:has(:global(dialog[open])) > main > :global(:not(dialog)) { display: none }
}
