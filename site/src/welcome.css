.welcome {
  display: grid;
  gap: 2rem 5rem;
  align-content: center;
  max-width: 64rem;
  min-height: 100dvh;
  margin-inline: auto;
  padding: 2rem 1.25rem;
}

h1 { margin-block: 0.5rem 1rem; font-size: clamp(2rem, 5vw, 3.25rem); line-height: 1.1 }
h1 + p { font-size: 1.15rem }

@media (width > 52rem) {
  .welcome { grid-template-columns: 1fr 22rem }
  .welcome > :global(.sign-in) { grid-area: 1 / 2 / 3; align-self: center }
}

.steps { display: grid; gap: 1rem; margin: 0; padding: 0; list-style: none; counter-reset: step }
.steps li { position: relative; padding-inline-start: 2.5rem; color: var(--muted-foreground) }
.steps strong { display: block; color: var(--foreground) }

.steps li::before {
  content: counter(step);
  counter-increment: step;
  position: absolute;
  inset-inline-start: 0;
  width: 1.75rem;
  border-radius: 50%;
  background: var(--gold-wash);
  color: var(--gold-text);
  font-weight: 700;
  line-height: 1.75rem;
  text-align: center;
}
