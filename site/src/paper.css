/* A drag that starts on a number selects the text beside it. */
.paragraph-number { pointer-events: none }
.paragraph-number::before { content: "¶" attr(data-number) }
