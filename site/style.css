@import "stet/look";

/* The build works out the page's colors from this one. `stet doc PAGE-PARTS.look` has the other settings, and the classes. */
@palette { color: #3f4fb5; gray: warm }

:root {
  --font-math: "STIX Two Text", "Cambria", "Iowan Old Style", "Noto Serif", Georgia, serif;
  --hint: light-dark(#b98200, #fbbf24);
  --font-heading: var(--font-math);
}

.math { font-family: var(--font-math); font-variant-numeric: lining-nums }
.unbroken { white-space: nowrap }
.back-link { display: inline-flex; align-items: center; gap: .125rem; width: fit-content; text-decoration: none }
main > .back-link + header { margin-top: .25rem }
h1, .back-link { overflow-wrap: anywhere }
.instructions { white-space: pre-line; overflow-wrap: anywhere }
.wide-form { max-width: none }
.short-form { max-width: 28rem }

.lobby { padding-block: clamp(1.5rem, 6vh, 4rem) }
.sign-in { width: 100%; max-width: 24rem; margin-inline: auto }
.signed-out { visibility: hidden }
.sign-in-again { width: 26rem; border: 0; background: none; box-shadow: none }
.sign-in-again[open] { display: grid; gap: 1rem }
.sign-in-again > .row { order: -1 }
.sign-in-again::backdrop { background: var(--background) }
fieldset[name=code] { display: contents }
.statement { --gap: 1.5rem 3.5rem }

.before-and-after { display: flex; flex-wrap: wrap; align-items: center; gap: .75rem 1.25rem }

/* What the coach says: a hint, a slip or a finish. */
.note { display: flex; flex-wrap: wrap; align-items: start; gap: .5rem .75rem; padding: .75rem 1rem; border-radius: var(--radius); background: color-mix(in oklab, var(--tone) 11%, var(--card)) }
.note > svg { flex: none; margin-top: .15rem; color: var(--tone); font-size: 1.15rem }
.note > div { flex: 1 1 12rem; min-width: 0; overflow-wrap: anywhere }
.note > button { align-self: center }
.note :is(p, ul, li) { margin: 0; padding: 0; list-style: none }
.hint { --tone: var(--hint); background: color-mix(in oklab, #facc15 17%, var(--card)) }
.slip { --tone: var(--destructive) }
.done { --tone: var(--success) }

.email { display: block; color: var(--muted-foreground); font-weight: 400 }
.share { display: inline-flex; align-items: center; gap: .75rem }
.share progress { width: 6rem }
