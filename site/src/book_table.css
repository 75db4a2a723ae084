.deadline { display: inline-flex; align-items: center; gap: .375rem }

/* A long name or address would otherwise push the totals and the deadline out of sight. */
.student { width: max-content; max-width: 18rem; white-space: normal; overflow-wrap: anywhere }

/* Twenty long titles would otherwise take many screens. */
.mark-book :global(thead th) { white-space: normal }
