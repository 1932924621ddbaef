.finder { display: grid; grid-template-columns: minmax(0, 1fr) auto; gap: 0.5rem }
.questions { margin: 0; padding: 0; list-style: none }
aside { font-size: 0.9rem }

@media (width < 26rem) {
  .with-aside :global([role=tab]) { font-size: 0.85rem }
}
