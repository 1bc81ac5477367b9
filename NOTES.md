# Notes

## Open questions
- **Which reasons does the office use?** The brief names none. There's a fixed list of eight, in share/reasons.stet. Reasons are public, so a typed one could give away what it hides.
- **Is part of a detail a repeat?** We took it that it isn't. Marking "Maria Okonkwo" doesn't find "Ms Okonkwo" until "Okonkwo" is marked somewhere too.
- **Does a release need two people?** We took it that it doesn't. A supervisor may release a file that they typed and marked themselves.

## Rules that always hold
Who may see and do what:
- A visitor needs no account. They read and search released copies, and see nothing else.
- Nobody can make their own account. Everyone who has one was invited, and can read every file in full.
- An officer starts files, types and edits documents, makes and removes marks, and asks for a review.
- A supervisor does that too. Only a supervisor clears a repeat, sends a file back, releases it, withdraws it or deletes it. They also invite and disable officers.
- An admin is a supervisor who also gives out roles.

What's kept from the public:
- Every mark has a reason, and no marked text is in a public copy. That includes titles.
- Withheld text never affects a visitor's search results.
- A placeholder shows only its reasons. It doesn't tell how long the text was, or how many marks it had.
- Overlapping marks merge into one hidden stretch.

Releasing:
- A repeat is found anywhere in the file, whatever its capitals, spacing and line breaks.
- A file can't be released until every repeat in its current text has been marked or cleared.
- A supervisor releases only the version of the file that they were shown.
- A released file can't change, so the public copy is always the copy of that file.
- Every change to a file is in its history, under the name of whoever made it, and nobody can rewrite that.

## Other rules
