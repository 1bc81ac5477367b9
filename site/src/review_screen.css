.review { outline: none }
header { margin-bottom: 0.5rem }
hgroup { flex: 1 1 14rem; min-width: 0 }
h2 { overflow: hidden; font-size: 1.15rem; line-height: 1.7; white-space: nowrap; text-overflow: ellipsis }
h2 span { padding-inline: 0.4em }

li { flex-wrap: wrap }
li:last-child { padding-bottom: 0 }
.excerpt { flex: 1 1 24rem; min-width: 0 }
.excerpt p { font-family: var(--font-serif); font-size: 1rem; line-height: 1.65; overflow-wrap: anywhere }
.excerpt a { color: inherit }
