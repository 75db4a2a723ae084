.segmented { flex-wrap: wrap; width: fit-content }
.sentence { display: flex; flex-wrap: wrap; align-items: center; gap: .5rem; font-size: 1.05rem }
.sentence select { width: auto }
.sentence :global(input) { max-width: min(30em, 100%) }

@media (max-width: 40rem) { .sentence { gap: .35rem; font-size: .9rem } }
@media (max-width: 23rem) { .segmented button { padding-inline: .3rem; font-size: .75rem } }
