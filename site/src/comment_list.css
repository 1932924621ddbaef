.comments { display: grid; gap: 0.5rem; font-size: 0.875rem }
.comments:not(:has(*)) { display: none }
.comment { padding-inline-start: 0.75rem; border-inline-start: 2px solid var(--border) }
.comment > button { margin-inline-start: 0.5rem }
.said { overflow-wrap: anywhere }
form > div { flex: 1 1 14rem }
