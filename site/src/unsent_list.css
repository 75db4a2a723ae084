.unsent { display: grid; gap: .25rem }
.unsent :is(p, ul, li) { margin: 0 }

/* A large class would otherwise push the marks out of sight. */
.unsent ul { display: grid; grid-template-columns: repeat(auto-fill, minmax(min(16rem, 100%), 1fr)); gap: .125rem 1.5rem; max-height: 16rem; overflow-y: auto; padding: 0; list-style: none; overflow-wrap: anywhere }
