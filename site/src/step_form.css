form { grid-template-columns: minmax(0, 1fr) }
h3 { margin: 0; color: var(--muted-foreground); font-family: var(--font-sans); font-size: .8rem; letter-spacing: .04em; text-transform: uppercase }
h3 + * { margin-top: -.25rem }
[role=alert]:empty { display: none }
