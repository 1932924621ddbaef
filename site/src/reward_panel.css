.reward { border-top: 4px solid var(--gold) }
.total { color: var(--muted-foreground) }
.total strong { color: var(--gold-text); font: 700 3rem/1 var(--font-heading) }
.total + p { margin: 0 }

/* On a phone the reward comes before the answers, and the rest of the aside after them. */
@media (width <= 56rem) {
  aside { display: contents }
  aside > :global(:not(.reward)) { order: 1 }
}
