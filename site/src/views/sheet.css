.course-sheet { width: 61rem; max-width: calc(100vw - 1rem) }
footer { display: flex; flex-wrap: wrap; justify-content: end; gap: 0.5rem }

@media screen {
  .pieces { max-height: calc(100dvh - 17rem) }

  /* The table's own "wrap" class has a least width, which would run off the paper. */
  .pieces :global(td) { line-height: 1.25; white-space: normal }
}

@media print {
  footer { display: none }

  /* Space below the last piece could spill onto a page of its own. */
  .course-sheet { padding-bottom: 0 }
  .pieces { margin-bottom: 0 }
}
