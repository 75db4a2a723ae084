.deadline { display: inline-flex; align-items: center; gap: .375rem }

/* Twenty long titles would otherwise take many screens. */
.mark-book :global(thead th) { white-space: normal }
