.course-sheet { width: 61rem; max-width: calc(100vw - 1rem) }
footer { display: flex; flex-wrap: wrap; justify-content: end; gap: 0.5rem }

@media screen {
  .pieces { max-height: calc(100dvh - 17rem) }

  /* The table's own "wrap" class has a least width, which would run off the paper. */
  .pieces :global(td) { line-height: 1.25; white-space: normal }
}

@media print {
  footer { display: none }

  /* The paper has margins, and space below the last piece could spill onto a page of its own. */
  .course-sheet { padding: 0 0.75rem }
  .pieces { margin-bottom: 0 }

  /* Only the "To" column may wrap, since it has the directions. */
  .pieces :global(:is(th, td)) { width: auto; height: auto; padding: 0.35rem 0.5rem; font-size: 0.8rem }
  .pieces :global(td:not(:nth-child(4))) { white-space: nowrap }
}
