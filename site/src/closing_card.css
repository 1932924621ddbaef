.closing { --gap: 0.75rem }
.explanation { font-size: 0.875rem }
.payouts { margin: 0 }
.payouts li { display: grid; grid-template-columns: 1fr auto; row-gap: 0.2rem }
.bar {
  grid-column: 1 / -1;
  min-width: 5px;
  height: 5px;
  border-radius: 3px;
  background: var(--gold);
}
