form {
  display: grid;
  grid-template-columns: minmax(0, 1fr) auto;
  gap: 0.375rem 0.5rem;
  align-items: start;
}
label, form > :global(.form-error) { grid-column: 1 / -1 }
