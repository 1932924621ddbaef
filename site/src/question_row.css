li { display: flex; gap: 1rem; align-items: start; padding-block: 1rem }
li:first-child { padding-top: 0 }
li + li { border-top: 1px solid var(--border) }

.prize {
  flex: none;
  min-width: 4.25rem;
  padding: 0.6rem 0.4rem;
  border-radius: var(--radius);
  background: var(--muted);
  color: var(--muted-foreground);
  font-size: 0.75rem;
  text-align: center;
}

.prize strong { display: block; font: 700 1.6rem/1.1 var(--font-heading) }
.prize.on-offer { background: var(--gold-wash); color: var(--gold-text) }

.summary { display: grid; gap: 0.3rem; min-width: 0; overflow-wrap: anywhere }
h2 { font-size: 1.15rem; line-height: 1.3 }
h2 a { color: inherit; text-decoration: none }
h2 a:hover { color: var(--primary-text); text-decoration: underline }
.facts { color: var(--muted-foreground); font-size: 0.85rem }
.facts > span + span::before { content: " · " }
