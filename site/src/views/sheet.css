.course-sheet { width: 62rem; max-width: calc(100vw - 1rem) }
footer { display: flex; flex-wrap: wrap; justify-content: end; gap: 0.5rem }

section { margin: 0.9rem 0 0 }
h3 { margin: 0 0 0.2rem; font-size: 1rem; break-after: avoid }
ul { margin: 0; padding: 0; list-style: none }
li { margin: 0 }
b { font-weight: 600 }

@media screen {
  /* The heading and the buttons stay in view. The padding is for the tables, which stick out. */
  .pages { max-height: calc(100dvh - 15rem); margin-inline: -0.75rem; padding-inline: 0.75rem; overflow-y: auto }
  .pieces, .sheet-marks { max-height: calc(100dvh - 18rem) }

  /* The table's own "wrap" class has a least width, which would run off the paper. */
  section :global(td) { line-height: 1.25; white-space: normal }
}

@media print {
  footer { display: none }

  /* The paper has margins, and space below the last piece could spill onto a page of its own. */
  .course-sheet { padding: 0 0.75rem }
  .pages, .pieces { margin-bottom: 0 }

  /* The pieces begin a new page, unless they all fit on the one before. */
  .all-pieces { break-inside: avoid }

  /* Only the directions may wrap, which for a piece are in the "To" column. */
  section :global(:is(th, td)) { width: auto; height: auto; padding: 0.35rem 0.5rem; font-size: 0.8rem }
  .pieces :global(td:not(:nth-child(4))), .sheet-marks :global(td:not(.directions)) { white-space: nowrap }
}
