form { grid-template-columns: minmax(0, 1fr) }
h3 { color: var(--muted-foreground); font-family: var(--font-sans); font-size: .8rem; letter-spacing: .04em; text-transform: uppercase }
h3 + * { margin-top: -.5rem }
[role=alert]:empty { display: none }
