.presets { display: flex }
.presets button { flex: 1; padding-inline: 0 }
.marking { margin-top: 0.6rem }
.marking + .presets button { flex: auto }
.amount { display: grid; grid-template-columns: minmax(0, 1fr) 5.5rem; gap: 0.5rem }

.closures :global(.multi-select) { max-height: 13rem; overflow-y: auto }
.closures :global(.chip) {
  justify-content: space-between;
  width: 100%;
  height: auto;
  padding-block: 0.2rem;
  border-radius: 5px;
  background: color-mix(in srgb, var(--closed) 11%, transparent);
  line-height: 1.25;
}
.closures :global(.chip), .closures :global(.chip *) { white-space: normal }

/* Here the open list of streets would cover the notice that a block has reopened. */
@media (max-width: 1279px) {
  .closures.has-notice :global([data-side="bottom"] > [role="listbox"]) {
    max-height: max(var(--available-height) - 10rem, 4rem);
    overflow-y: auto;
  }
}
