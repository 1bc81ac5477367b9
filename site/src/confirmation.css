section { --gap: 0.75rem; border-color: var(--primary-text) }
h2 { outline: none; scroll-margin-block: var(--below-bar) 60dvh }
h3 { margin: 0; font: 600 0.9rem var(--font-sans) }
.typed { max-width: none; margin: 0; padding: 0.5rem 0.75rem; border-radius: var(--radius) }
.was { background: var(--muted) }
.would-be { border: 1px solid var(--border); background: var(--paper) }
.badge { position: relative; margin-inline-start: 0.25em; font-family: var(--font-sans) }
