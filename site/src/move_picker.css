.segmented { width: fit-content }
.sentence { display: flex; flex-wrap: wrap; align-items: center; gap: .5rem; font-size: 1.05rem }
.sentence select { width: auto }

@media (max-width: 40rem) { .sentence { gap: .35rem; font-size: .9rem } }
