.problems { display: grid; grid-template-columns: repeat(auto-fill, minmax(min(19rem, 100%), 1fr)); gap: 1rem; padding: 0; list-style: none }
.problems > li { position: relative; display: grid; grid-template-rows: auto 1fr auto; align-items: start; justify-items: start; gap: 1rem; margin: 0; overflow-wrap: anywhere }
.problems > li:hover { border-color: var(--primary) }
.problems h2 { margin: 0 }
.problems a { color: inherit; text-decoration: none }

/* The title's link covers its card. */
.problems a::after { content: ""; position: absolute; inset: 0 }

section hgroup { min-width: 0; overflow-wrap: anywhere }
section hgroup h2 { font-size: 1.25rem }
