# Notes

## Open questions
There are none.

## Rules that always hold
Who may see and do what:
- A visitor needs no account. They read and search released copies, and learn nothing else, not even of parts or which are ignored.
- Nobody can make their own account. Everyone who has one was invited, and can read every file in full.
- An officer starts files, types and edits documents, makes and removes marks, and asks for a review.
- A supervisor does that too. Only a supervisor clears a repeat, ignores a part or has it looked for again, sends a file back, releases it, withdraws it or deletes it. They also invite and disable officers.
- An admin is a supervisor who also gives out roles.

What's kept from the public:
- Every mark has a reason, and no marked text is in a public copy or affects a visitor's search. That includes titles.
- Overlapping marks merge into one hidden stretch, whose placeholder shows only its reasons. It doesn't tell how long the text was, or how many marks it had. Nor do the paragraph numbers after it, or the padding beside it in a new public copy.
- The words that get marked are the words that the officer picked, whatever else happens in the file meanwhile.

Saving an edit, to a document, its title or the cover sheet:
- A save is refused if it would take a word out of a mark and leave it showing more often than before in that document's public copy. A word is a run of letters or digits, whatever its capitals and accents. If a mark hides only part of a word, both that part and the whole word count.
- Rewrapping never changes which words are hidden, or why. A save that changes only spacing and line breaks leaves every mark on its own characters, and takes in no spacing around them. The rule above still refuses one that joins or splits words, as in a line of Chinese, if a marked word would show more often.
- A save that changes a marked line is made only if someone confirmed exactly that result. A refused save can't be confirmed.
- A save that's refused or waiting leaves the file exactly as it was, and its history too.

Releasing:
- A repeat is found anywhere in its file, whatever its capitals, spacing, line breaks and punctuation.
- A file can't be released until every repeat in its current text, of a whole detail or of a part, is hidden or cleared, or is of a part that a supervisor has ignored.
- Clearing and ignoring cover only the details and reasons that the supervisor was shown. Ignoring never takes a repeat of a whole detail off the list.
- A supervisor releases only the version of the file that they were shown.
- A released file can't change. Its release stays public exactly as it was published, whatever rules come later, until a supervisor withdraws it.
- Words that a visitor can read have the same paragraph number wherever one is shown, to staff or to visitors.
- Every change to a file is in its history, under the name of whoever made it, and nobody can rewrite that.
- A file that has ever been public can't be deleted.

## Other rules
Marking:
- There's a fixed list of eight reasons, in share/reasons.stet. Reasons are public, so a typed one could give away what it hides.
- A file's title and description are its cover sheet, which is marked and released like any document, and can't be removed.
- Anyone in the office may remove any mark, and may mark a repeat by hand like any other passage.
- Making a mark that's there, removing one that isn't, or asking again for a review is accepted, and adds nothing to the history.
- New highlights show at once, even during a drag. An edit of that document leaves nothing picked. Picking a passage in another way ends the selection.

Where a mark goes in an edit, by the first of these that applies:
1. In a rewrap, a mark on unchanged words stays on them, even if unmarked words or punctuation are corrected too, provided that no word moves, and at most one comes or goes. With larger changes it stays unless the rules below give a place that fits the text that was around it as well, or better on one side. Spacing that was marked at either end stays marked only if it's unchanged.
2. A passage that's unchanged, where it was, keeps its mark.
3. A passage that's moved, unchanged, within its document takes its mark, provided that it stands there just once, before and after. Only its exact spelling counts, and not inside a longer word unless it was marked inside one. New words in its old place stay hidden too, unless a word beside the passage made the same move. If it has grown into a longer word where it was, both places are marked.
4. Any other mark covers whatever replaced its words. If words beside them changed too, it may cover those, even past a comma or a line break. If as many words came as went, a second mark covers just those in the passage's place, so that their repeats are found.

Saves that wait or are refused:
- A save goes through at once only if the lines that hold marked text are the same before and after, with the same marks, in any order. A title is a line, and lines that one mark runs across count as one.
- Any other save waits. The officer sees the marked lines that differ, as they were, and the document as it would be, with what's hidden and why. They confirm it or keep editing, and the history says that it was confirmed.
- If the document or its marks have changed meanwhile, confirming saves nothing and shows the new result. If a colleague changed the same field, the form also asks whose text to keep.
- After a refused save, what was typed stays in the form. The message quotes one marked passage, up to 80 characters of it, and says to make the changes in separate saves, or else to remove that mark and mark the words again afterward.

Repeats:
- Finding repeats also ignores accents and invisible characters. Accents include the strokes of ø, ł, đ, ð, ħ and ŧ, and the vowel points of Hebrew and Arabic, and æ and œ match ae and oe.
- Punctuation is that of any script, and includes hyphens, quotes, #, %, @ and angle brackets, but not $ or +. So "O'Neill" finds "ONEILL", and "Dana Reyes" finds "dana.reyes". It doesn't count toward a detail's length, and a mark of nothing else has no repeats.
- A digit matches the same decimal digit in any script, so "4471" finds "٤٤٧١", but not "四四七一".
- For repeats, a word ends where it does for a search, and also at a separate accent or an invisible character. So "Wu", which is too short to be looked for inside a word, is found in "Mr WU" and "MrWu", but not in "MRWU".
- Withholding a repeat gives it all of the detail's reasons. A decision is refused if the detail has a reason that the supervisor wasn't shown.
- Clearing a place lapses if the detail is marked for a new reason. If two details share a place, clearing it for one doesn't reopen it for the other.
- Removing a detail's last mark stops it being looked for, unless the file remembers it from marked text that was edited away or removed.
- The Repeats screen shows 200 repeats at a time, with whole details before parts. The buttons that decide several cover only those that are listed.
- It names a detail without the punctuation at its ends, but keeps a bracket whose partner is inside it, as in "(202) 555-0142". For a part, it names every detail that it comes from, up to 80 characters of each.
- A repeat's link opens its document with just that repeat picked. It picks nothing if that's no longer a repeat, or the document has been edited since.

Parts:
- Each marked or remembered passage is split into runs of letters and runs of digits. An apostrophe between letters doesn't end a run, but a final 's or 'S is dropped. One punctuation mark between digits doesn't end a run. Nor does an accent or an invisible character.
- A run of four or more digits is a part, and so is each group of four or more that its punctuation divides it into.
- A run of two or more letters is a part if it has a capital, or if the passage is short. It's short if it has at most four runs of any kind, or no spacing or line break inside it. Spacing at its ends doesn't count.
- A word on the fixed list in share/common_words.stet is never a part, and staff can read that list on the Repeats screen. It has English articles, pronouns, prepositions, conjunctions, auxiliary verbs, their contractions and titles, but not May or Will. Capitals make no difference to it, but accents do, so "Do" isn't a part and "Đỗ" is.
- A part has the reasons of every detail that it comes from, and its repeats are found and decided like any others. A part that's also a whole detail is listed only as that detail, with the reasons of both. Withholding a part's repeat makes an ordinary mark, so the word becomes a whole detail.
- A part isn't listed inside a repeat of a whole detail, open or cleared, if that one detail has all of its reasons. It is listed inside another part's, so with "(202) 555-0142" marked, "555 0142" has two repeats.

Ignoring a part:
- A supervisor can ignore a part throughout one file, but not a whole detail. Its places are then not repeats, open or cleared, even after edits or in new documents.
- Ignoring ends for good if the part comes from a further detail, gains a reason, becomes a whole detail or is no longer a part of anything. So it doesn't outlast a mark that's removed and made again, even by Undo. It's refused if that has happened since the supervisor's screen was drawn.
- The Repeats screen lists the ignored parts, and a supervisor can have one looked for again. Places that were cleared before are still cleared, unless that has lapsed.
- Both steps are changes to the file. The Public copy screen names the ignored parts until the file is released.

Releases:
- In a public copy, a run of spaces of any kind or tabs that touches a placeholder becomes one plain space, or nothing at the start or end of a line. An invisible character stays, but doesn't break the run. Line breaks, all other text and the office's own copy stay as typed.
- A supervisor may release a file whether or not anyone asked for a review, and even if they typed and marked it themselves. They can only send back one that's waiting for a review, and only withdraw one that's public.
- A released file's Public copy screen shows the release as it was published.
- A withdrawn release disappears at once, even from a screen that has it open. A list or a search that's already on a screen keeps its summary until it's reloaded.

Searching:
- A search finds the documents that show every word, each as the start of a word. A phrase in any language's double quotes has to match whole words, and never matches across a hidden stretch. Reasons aren't searched.
- Results come 20 to a page, with the most hits first, and then by the highest release number and the order of the documents.
- A search ignores capitals, accents, spacing, invisible characters, hyphens and quotes, so "therapist" finds "the rapist". Other punctuation inside a word or a phrase has to match, and so does a digit's script. The office's Find a phrase ignores the same characters.
- A searched word starts and ends where it would if the text were plainly typed: at spacing or punctuation, where a capital follows a small letter or a letter meets a digit, and anywhere in a script that has no capitals. So it doesn't at a separate accent, at an invisible character, or inside a ligature or a letter such as æ or ß. Nor does a line break count, or the spaces around it, after a hyphen or a soft hyphen. It does after a dash, and so does a blank line.

Paragraphs:
- A line is blank if it has only spacing or invisible characters. Only a line feed ends a line, as it does on the screen.
- Numbers start at 1 in each document of every release, and in the cover sheet's description. A title has none. If a mark runs from the title into the text, the rest of the line where it ends is in the public title.
- Paragraphs are counted as the public copy shows them, on the marking screen too. A blank line inside a hidden stretch separates nothing, and a line with a placeholder isn't blank. So making or removing a mark can renumber what follows.
- A number stands beside its paragraph's first line in a release, in print, on the Public copy screen and on the marking screen. Only in a release is it a link, to an address such as /releases/1#document-2-paragraph-7. In the download, that line starts with its number and a space, as in "¶7 ", before any indent.
- A search result names the paragraph where the first match below the title starts, and its link opens the release there. If only the title matches, it names none and opens at the document.
- Numbers aren't part of the text. They can't be selected, marked, searched for or listed as repeats. They aren't in the form for editing, a save that waits, a search's snippet or the summary in the list of releases.

Limits and storage:
- A document's text has up to 50,000 characters. A file has up to 100 documents, 300,000 characters and 3,000 marks. The marked text that it remembers has no limit.
- A new mark, a new document, a save or having a part looked for again is refused if it would raise a file's repeats to more than 500,000. That counts cleared repeats and those of parts too, and withholding a repeat is a new mark. Removing a mark is never refused for it, and a file that's past the limit can still be changed in any way that doesn't add to them.
- Deleting a file deletes its history.
- A document that's being typed may be kept on that device until it's saved. If the page is reloaded while a save waits, that text comes back in a notice to copy from, and not in the form. Closing Start a file or Send back, even by a click outside it, loses what was typed there.
