.replay { display: grid; grid-template-columns: minmax(0, 1fr) 20rem; gap: 1.5rem; margin-top: 1.75rem; align-items: start }
.controls { --gap: .5rem }
.controls .primary { min-width: 5.5rem }
.controls input { flex: 1 1 6rem; width: auto }
.controls output { min-width: 4rem; text-align: end }

.timeline { margin: 0; padding: 0; list-style: none }
.timeline li { margin: 0 }
.timeline button { display: flex; align-items: center; gap: .6rem; width: 100%; padding: .35rem .6rem; border-radius: var(--radius); text-align: start }
.timeline button:hover { background: var(--muted) }
.timeline button[aria-current] { background: color-mix(in oklab, var(--primary) 13%, transparent) }
.timeline .badge { flex: none; justify-content: center; width: 3.2rem }
.timeline .math { overflow: hidden; font-size: 1rem; text-overflow: ellipsis; white-space: nowrap }
.timeline :global(.unbroken) { display: inline-block; white-space: pre }  /* The ellipsis then hides all of a number, or none. */
.timeline small { flex: none; margin-inline-start: auto }

/* The stage stays in view beside a long timeline. */
@media (min-width: 60.01rem) { .stage { position: sticky; top: 4.5rem } }
@media (max-width: 60rem) { .replay { grid-template-columns: minmax(0, 1fr) } }
