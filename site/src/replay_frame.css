h2 { overflow-wrap: anywhere }
.wrong-cell { display: inline-flex; justify-content: center; min-width: 1.8em; padding: .05em .3em; border-radius: .3em; outline: 2px solid var(--destructive); background: color-mix(in oklab, var(--destructive) 12%, var(--card)) }
