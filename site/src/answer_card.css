.answer { --gap: 0.875rem; scroll-margin-top: 5rem }
.rewarded { border-color: var(--gold) }
.answer > footer { justify-content: start; padding: 0 }
.answer > footer:not(:has(*)) { display: none }
.gold {
  max-width: 100%;
  height: auto;
  padding-block: 0.3rem;
  overflow-wrap: anywhere;
  white-space: normal;
}
