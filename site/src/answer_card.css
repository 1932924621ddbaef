.answer { scroll-margin-top: 5rem }
.rewarded { border-color: var(--gold) }
.answer > footer:not(:has(*)) { display: none }
