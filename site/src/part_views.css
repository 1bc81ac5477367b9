/* A part may come from thousands of details, and all of them are named. */
.part-of { max-width: none; max-height: 8rem; margin: 0; overflow-y: auto; overflow-wrap: anywhere }

dt { font-weight: 600 }
dd { margin: 0 0 0.5rem }
