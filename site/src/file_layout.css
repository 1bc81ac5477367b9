.file { --gap: 1.25rem }
h1 { overflow-wrap: anywhere }

.steps { display: flex; gap: 1.75rem; border-bottom: 1px solid var(--border); overflow-x: auto }
.steps a {
  display: flex;
  align-items: center;
  gap: 0.4rem;
  padding-block: 0.6rem;
  border-bottom: 2px solid transparent;
  color: var(--muted-foreground);
  font-weight: 500;
  text-decoration: none;
  white-space: nowrap;
}
.steps a:hover { color: var(--foreground) }
.steps a[aria-current] { color: var(--foreground); border-color: var(--primary-text) }

@media (max-width: 40rem) {
  .steps { gap: 0.75rem; justify-content: space-between }
  .steps :global(svg) { display: none }
}

@media print {
  .steps { display: none }
}
