/* A part may come from thousands of details, and all of them are named. */
.part-of { max-width: none; max-height: 8rem; margin: 0; overflow-y: auto; overflow-wrap: anywhere }

h2 { font-size: 1.15rem }
li { flex-wrap: wrap }
li:last-child { padding-bottom: 0 }
li > div { flex: 1 1 16rem; min-width: 0; overflow-wrap: anywhere }

dt { font-weight: 600 }
dd { margin: 0 0 0.5rem }
