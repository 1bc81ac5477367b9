/* A placeholder is as wide as its reasons, whatever it stands for. */
.withheld {
  position: relative;
  margin-inline: 0.1em;
  padding: 0.3em 0.6em;
  border-radius: 2px;
  background: var(--ink);
  color: var(--on-ink);
  font: 600 0.7rem var(--font-sans);
  letter-spacing: 0.05em;
  text-transform: uppercase;
  vertical-align: 0.15em;
  display: inline-block;
  print-color-adjust: exact;
}

mark { border-radius: 2px; background: light-dark(#fde9a8, #5c4508); color: inherit }

article { scroll-margin-top: var(--below-bar) }
h2 + .paragraph { margin-top: 1rem }
a.paragraph-number:hover { text-decoration: underline }
article::before {
  content: attr(data-label);
  display: block;
  margin-bottom: 0.5rem;
  color: var(--muted-foreground);
  font: 0.8rem var(--font-sans);
}

.tallies { --gap: 0.9rem }
.tallies p { margin: 0 }
.tallies h3 { display: flex; align-items: center; gap: 0.4rem; font: 600 0.95rem var(--font-sans) }

@media screen and (min-width: 60rem) {
  .with-aside { grid-template-columns: minmax(0, 1fr) 14rem; gap: 1.5rem }
  .tallies { position: sticky; top: var(--below-bar) }
}

@media print {
  .with-contents, .with-aside, .stack { display: block }
  .contents-list { display: none }
  .paper { padding: 0; padding-inline-start: var(--gutter); border: 0; box-shadow: none; break-after: page }
}
