.desk { max-width: 112rem; margin: auto; padding: 0.75rem 1rem 2rem }

header { display: flex; align-items: center; gap: 0.75rem; margin-bottom: 0.75rem }
hgroup { display: flex; flex-flow: row wrap; align-items: baseline; gap: 0 1rem }
h1 { font-size: 1.4rem }
.logo {
  display: grid;
  flex: none;
  place-items: center;
  width: 2.1rem;
  height: 2.1rem;
  border-radius: 50%;
  background: var(--measured);
  color: var(--card);
}
