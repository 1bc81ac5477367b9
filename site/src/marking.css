.with-aside { gap: 1.5rem; outline: none }
.stack { --gap: 0.75rem }
h3 { font: 600 0.9rem var(--font-sans) }

.finder { gap: 0.25rem }
.finder small:empty { position: absolute }
.hint { padding: 0.9rem; border: 1px dashed var(--border); border-radius: var(--radius); color: var(--muted-foreground) }

.picker { display: grid; gap: 0.5rem; padding: 0.75rem; border-color: var(--primary-text) }
.picker blockquote {
  max-height: 5rem;
  padding: 0.5rem 0.75rem;
  border-radius: var(--radius);
  background: var(--muted);
  color: var(--foreground);
  font: 1rem var(--font-serif);
  overflow: auto;
  overflow-wrap: anywhere;
}
.choices { display: grid }
.choices button { justify-content: space-between }

.marks li { flex-wrap: nowrap; padding-block: 0.4rem }
.marks .plain { flex: 1; display: grid; grid-template-columns: minmax(0, 1fr); gap: 0; min-width: 0; text-align: start }
.marks .plain span { overflow: hidden; font-family: var(--font-serif); white-space: nowrap; text-overflow: ellipsis }
.marks small { color: var(--muted-foreground) }

@media (min-width: 60rem) {
  .with-aside { grid-template-columns: minmax(0, 1fr) 18rem }
  aside { position: sticky; top: var(--below-bar); max-height: calc(100dvh - 6rem); padding: 2px; overflow-y: auto }
}

/* On a small screen the reasons come up over the text, so that nobody has to scroll to them. */
@media (max-width: 59.99rem) {
  .picker { position: fixed; z-index: 50; inset: auto 0.5rem 0.5rem; box-shadow: 0 0 32px #0005 }
  aside:has(.picker) { padding-bottom: 16rem }
  .choices { grid-template-columns: 1fr 1fr }
}
