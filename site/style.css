@import "stet/look";

@palette { color: #27497a; gray: warm }

:root {
  --font-serif: Charter, "Bitstream Charter", "Iowan Old Style", Georgia, serif;
  --font-heading: var(--font-serif);
  --paper: light-dark(#fffefa, #1f1e1c);
  --ink: light-dark(#22252b, #d9d6cf);
  --on-ink: light-dark(#fff, #17181b);
  --below-bar: 4.5rem;
  --gutter: 3rem;
}

.sign-in { width: 100%; max-width: 24rem; margin-inline: auto }
.signed-out { visibility: hidden }
.sign-in-again { width: 26rem; border: 0; background: none; box-shadow: none }
.sign-in-again[open] { display: grid; gap: 1rem }
.sign-in-again > .row { order: -1 }
.sign-in-again::backdrop { background: var(--background) }

/* A main column, with a narrow one beside it if there's room. */
.with-aside { display: grid; grid-template-columns: minmax(0, 1fr); gap: 2rem; align-items: start }
@media (min-width: 60rem) {
  .with-aside { grid-template-columns: minmax(0, 1fr) 20rem }
}

.reading-width { width: 100%; max-width: 48rem; overflow-wrap: anywhere }

/* A sentence about a file's state, with the button that goes with it. */
.notice {
  display: flex;
  flex-wrap: wrap;
  align-items: center;
  gap: 0.5rem 1rem;
  padding: 0.75rem 1rem;
  border: 1px solid var(--border);
  border-radius: var(--radius);
  background: var(--card);
}
.notice p { flex: 1 1 18rem; max-width: none; margin: 0; overflow-wrap: anywhere }

/* A list of documents, beside the one that's open. On a small screen it's a row above it. */
.with-contents { display: grid; grid-template-columns: minmax(0, 1fr); gap: 1.5rem; align-items: start }
.contents-list { display: flex; gap: 0.25rem; overflow: auto; padding: 2px }
.contents-list > a { flex: none }
.contents-list > a:not(.button) {
  display: grid;
  align-content: start;
  max-width: 14rem;
  padding: 0.5rem 0.75rem;
  border-radius: var(--radius);
  color: inherit;
  text-decoration: none;
  overflow-wrap: anywhere;
}
.contents-list > a:not(.button):is(:hover, [aria-current]) { background: var(--accent) }
.contents-list > a[aria-current] > span { font-weight: 600 }
.contents-list small { color: var(--muted-foreground) }
@media (min-width: 72rem) {
  .with-contents { grid-template-columns: 14rem minmax(0, 1fr) }
  .contents-list { flex-direction: column; position: sticky; top: var(--below-bar); max-height: 80dvh }
  .contents-list > .button { margin-top: 0.5rem }
}

/* A document, as a sheet of paper. */
.typed { font-family: var(--font-serif); font-size: 1.0625rem; line-height: 1.75; white-space: pre-wrap; overflow-wrap: anywhere }
.paper {
  padding: clamp(1.25rem, 3.5vw, 3rem);
  padding-inline-start: var(--gutter);
  border: 1px solid var(--border);
  border-radius: 3px;
  background: var(--paper);
  box-shadow: 0 1px 2px #0000000f, 0 8px 24px -12px #0000002b;
}
.paper h2 { display: inline; font-size: 1.5rem; line-height: 1.4 }

/* A drag that reached a tooltip would select the whole rest of the document. */
body:active .tip { visibility: hidden }

/* It stands in the paper's margin, which has room for the longest, ¶16667. */
.paragraph-number {
  position: absolute;
  width: var(--gutter);
  margin-inline-start: calc(-1 * var(--gutter));
  padding-inline-end: 0.4rem;
  color: var(--muted-foreground);
  font: 0.68rem / 2rem var(--font-sans);
  text-align: end;
  text-decoration: none;
  white-space: nowrap;
  user-select: none;
}

/* How the office sees what's withheld, what's repeated and what's been cleared. */
.run-withheld, .run-repeat, .run-cleared { border-radius: 2px; padding-block: 0.1em }
.run-withheld { background: var(--ink); color: var(--on-ink) }
.run-repeat { background: light-dark(#fde9a8, #5c4508); color: inherit; border-bottom: 2px solid light-dark(#b7791f, #f0b429) }
.run-cleared { background: light-dark(#e3f4e6, #1b3523); color: inherit; border-bottom: 2px dotted light-dark(#2f855a, #68d391) }
.paper span { scroll-margin-block: 8rem 40dvh }
.paper .picked { border-radius: 2px; outline: 2px solid var(--primary-text) }
.legend { --gap: 0.5rem; font-size: 0.8rem }
.legend span { padding-inline: 0.4em }

@media print {
  .screen-only, .notice { display: none }
}
