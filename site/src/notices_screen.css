.inbox { display: grid; gap: 0.5rem; padding: 0; list-style: none }

a {
  display: grid;
  grid-template-columns: minmax(0, 1fr) auto;
  gap: 0.2rem 0;
  align-items: start;
  padding: 0.75rem 1rem;
  border: 1px solid var(--border);
  border-radius: var(--radius);
  color: var(--muted-foreground);
  overflow-wrap: anywhere;
  text-decoration: none;
}

a:hover .about { color: var(--primary-text); text-decoration: underline }
.unread a { border-inline-start: 4px solid var(--primary); color: var(--foreground) }
.about { font: 600 1.05rem var(--font-heading) }
.badge { margin-inline-start: 1rem }
.news, small { grid-column: 1 / -1 }
