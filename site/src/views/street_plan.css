.plan { padding: 0; overflow: hidden }
svg { display: block; width: 100% }

.course-plan { margin: 0; break-inside: avoid }

/* Any wider, and it wouldn't fit under the heading on a page that's turned sideways. */
.course-plan > svg { max-width: 46rem; margin-inline: auto }

.tools { display: flex; flex-wrap: wrap; align-items: center; gap: 0.4rem 0.75rem; padding: 0.5rem }

/* In any corner of the plan the zoom buttons would hide something, so they go beside the hint. */
.plan :global(.zoomable-buttons) { bottom: calc(100% + 0.5rem) }
.tools small { flex: 1 1 8rem; align-content: center; min-height: 2rem; margin-inline-end: 7rem }

.start-area {
  fill: var(--start);
  fill-opacity: 0.09;
  stroke: var(--start);
  stroke-width: 5;
  stroke-dasharray: 20 14;
}

.closure path { fill: none; stroke: var(--closed); stroke-width: 24; stroke-dasharray: 13 9 }
.closure circle { fill: var(--closed); stroke: #fff; stroke-width: 7 }
.closure rect { fill: #fff }

.block-target { fill: none; stroke: var(--closed); stroke-opacity: 0; stroke-width: 90; cursor: pointer }
.junction-target { fill: var(--start); stroke: var(--start); stroke-opacity: 0; stroke-width: 130; cursor: pointer }

@media (hover: hover) {
  .block-target:hover, .junction-target:hover { stroke-opacity: 0.22 }
}
