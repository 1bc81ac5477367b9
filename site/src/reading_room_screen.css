.room { margin-inline: auto }
.welcome { padding-block: 2rem 0.5rem; text-align: center }
.welcome h1 { font-size: clamp(2rem, 5vw, 2.75rem) }
.welcome p { max-width: 32rem; margin: 0.5rem auto 0; font-size: 1.05rem }

form { gap: 0.5rem; max-width: none; text-align: center }
.search-line { display: flex; gap: 0.5rem }
.search-line input { flex: 1; min-width: 0; height: 3rem; font-size: 1.05rem }
.search-line button { height: 3rem; padding-inline: 1.25rem }

h2 { margin-top: 1rem; font: 600 0.9rem var(--font-sans); color: var(--muted-foreground) }

.card { position: relative; display: grid; gap: 0.5rem }
.card:hover { border-color: var(--primary-text) }
.card h3 { font: 700 1.25rem / 1.4 var(--font-serif) }
.card h3 a { color: inherit; text-decoration: none }
.card h3 a::after { content: ""; position: absolute; inset: 0 }
.card p { margin: 0; font: 1rem / 1.65 var(--font-serif) }
.card p:empty { display: none }
.card small { color: var(--muted-foreground) }
.summary { display: -webkit-box; -webkit-box-orient: vertical; -webkit-line-clamp: 3; overflow: hidden }
