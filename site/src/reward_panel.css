.reward { border-top: 4px solid var(--gold) }
.total { color: var(--muted-foreground) }
.total strong { color: var(--gold-text); font: 700 3rem/1 var(--font-heading) }
