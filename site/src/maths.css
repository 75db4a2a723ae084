.signed { display: inline-flex; align-items: center; gap: .1em; overflow-wrap: anywhere; vertical-align: middle }
.signed:not(.unbroken) { max-width: 16rem }
.fraction { position: relative; display: inline-grid; font-size: .82em; line-height: 1.15; text-align: center }
.fraction > :last-child { border-top: 1px solid; padding-inline: .15em }

.matrix {
  --bracket: 2px solid var(--foreground);
  display: grid;
  grid-template-columns: 100% min-content;  /* .matrix::before says why there are two. */
  justify-items: start;
  max-width: 100%;
  overflow-x: auto;
  font-size: 1.2rem;

  /* There's a shadow at each edge that hides more. The first two layers scroll with the table, and
     cover the shadows at its ends. */
  --behind: var(--background);
  --shadow: color-mix(in oklab, var(--foreground) 45%, transparent);
  background:
    linear-gradient(var(--behind), var(--behind)) left / .5rem 100% no-repeat local,
    linear-gradient(var(--behind), var(--behind)) right / .5rem 100% no-repeat local,
    linear-gradient(to right, var(--shadow), transparent) left / .5rem 100% no-repeat,
    linear-gradient(to left, var(--shadow), transparent) right / .5rem 100% no-repeat;
}
:global(.card) .matrix { --behind: var(--card) }

.matrix table { display: table; grid-area: 1 / 1 / 2 / 3; width: auto; border: 0; border-collapse: separate; border-spacing: 0; font-size: inherit }
.matrix tr { background: none }
.matrix :is(th, td) { padding: 0 .4em; border: 0; background: none; text-align: center; vertical-align: middle }
.matrix th { height: auto; color: var(--muted-foreground); font-size: .8em; font-weight: 400 }
.matrix thead th { font-size: .9em; font-style: italic }
.matrix tbody th { padding-inline: 0 .6em }
.matrix tbody td { position: relative; min-width: 2.8em; height: 2.5em }
.matrix .marked td { background: color-mix(in oklab, var(--primary) 11%, transparent) }
.matrix .marked th { color: var(--primary-text); font-weight: 700 }

/* A table that's too wide says so below it. The grid's second column is as wide as the part that
   doesn't fit, and a padding's percentage is of that width. So the words' row has no height unless
   there's something to scroll. */
.matrix::before { content: ""; grid-area: 2 / 2; padding-top: clamp(0px, (100% - 1px) * 1000, 1.75rem) }
.matrix::after {
  content: "← Scroll sideways for more →" / "";
  grid-area: 2 / 1 / 3 / 3;
  position: sticky;
  left: .5rem;
  width: min(14rem, 100%);
  contain: strict;
  color: var(--primary-text);
  font: 600 .8rem / 1.75rem var(--font-sans);
}

/* The brackets are the borders of the outer cells, with a short stroke in each corner. */
.matrix tbody td:first-of-type { border-left: var(--bracket) }
.matrix tbody td:last-child { border-left: 1px solid var(--muted-foreground); border-right: var(--bracket) }
.matrix tbody td:is(:first-of-type, :last-child)::before { content: ""; position: absolute; inset-block: 0; width: .4em; pointer-events: none }
.matrix tbody td:first-of-type::before { left: 0 }
.matrix tbody td:last-child::before { right: 0 }
.matrix tbody tr:first-child td::before { border-top: var(--bracket) }
.matrix tbody tr:last-child td::before { border-bottom: var(--bracket) }

.number-input { min-width: 3.2em; max-width: 30em; padding-inline: .3em; font-size: .95em; text-align: center }

.equations { display: grid; gap: .2em; margin: 0; padding: 0; list-style: none; font-size: 1.15rem }
.equations li { margin: 0 }
.answer { display: grid; gap: .25rem }
.answer ul { display: flex; flex-wrap: wrap; gap: .25rem 1.5rem; margin: 0; padding: 0; list-style: none; font-size: 1.15rem; overflow-wrap: anywhere }
.answer li { margin: 0 }

.target { display: inline-flex; justify-content: center; min-width: 1.6em; padding: .05em .25em; border-radius: 1em; outline: 2px solid var(--hint) }
.number-input[aria-invalid=true] { border-color: var(--destructive); background: color-mix(in oklab, var(--destructive) 12%, var(--card)); box-shadow: 0 0 0 1px var(--destructive) }

.move-arrow { display: grid; justify-items: center; min-width: 8.5rem; max-width: 14rem; padding-top: 1.25rem; color: var(--primary-text); font-size: 1.05rem; overflow-wrap: anywhere }
.move-arrow :global(svg) { font-size: 1.5rem }

.route { display: flex; flex-wrap: wrap; gap: 1.5rem 1.6rem; margin-bottom: 0; padding: 0; list-style: none }
.route li { max-width: 100%; margin: 0 }
.route p { display: flex; align-items: center; gap: .5rem; min-height: 1.75rem; margin: 0 0 .25rem; font-size: 1.05rem; overflow-wrap: anywhere }
.route .matrix { font-size: 1rem }

@media (max-width: 40rem) {
  .matrix, .answer ul { font-size: 1.05rem }
  .matrix :is(th, td) { padding-inline: .2em }
  .matrix .signed { margin-inline: .15em }
  .number-input { min-width: 2.4em }
  .move-arrow { display: flex; flex-direction: row-reverse; flex-basis: 100%; justify-content: start; gap: .5rem; max-width: none; padding: 0; font-size: .95rem }
  .move-arrow :global(svg) { rotate: 90deg }
}
