# Reviews

## 2027-01-08, of fa4e277

Three bugs, of which the first can publish words that an officer selected to withhold. None is in the paragraph numbers. ⏎ is a line break, and █ is a placeholder.

### What was tried
All of it was on the built server, by its calls or in Chromium.
- About 2,000 generated files, with 10,000 marks and 10,000 edits. Paragraph numbers agreed on the marking screen, in the public copy, in search results and with a plain count. Nothing panicked, and the list of files was the same after the server was killed and restarted.
- Paragraph links, phones, right-to-left text and a printout. Selecting text after emoji, control characters and a byte order mark, and while the file changes.
- Repeats and searches in several scripts, with accents, hyphens, punctuation and numbers.
- Documents of 40,000 to 50,000 characters, some with 2,900 marks, in five scripts. No save took a second, and text past a limit was refused with a message.
- The calls of a visitor, an officer, a supervisor and a disabled account, going back after signing out, and a release that races a new document or a colleague's change.

### Bugs
**1. A selection changes by itself when a new highlight arrives, so the wrong words are marked.**
- Input: document 1 is "The informant is the sister of Reyes who lives above the bakery." and document 2 is "Reyes was there." An officer drags over "the sister of Reyes who lives above the bakery". Before they choose a reason, a colleague marks "Reyes" in document 2. The officer then presses 3, for Confidential source.
- Right answer: all that was selected is marked, since the text hasn't changed and the officer didn't touch the selection.
- What it did: the selection, and the quote above the reasons, shrank to "the sister of" with no message, and only that was marked. Once the one repeat was withheld, the file was released as "The informant is █ who lives above the bakery.", and a search for bakery found it. The selection shrank on every try.
- It needs no colleague. With 400 ms of network delay, put "Ask Reyes.⏎⏎" before that sentence, mark that "Reyes", and select the long passage straight away. It shrinks in the same way when the reply comes.
- A selection can grow too. With "Reyes" already highlighted inside it, a colleague marked "informant" in the other document, and the selection then began at "informant".

**2. A search misses a word by its start, if it's hyphenated at the end of a line.**
- Input: release "The wit-⏎nesses were heard." and search for witness. Or release "The in-⏎spection failed." and search for inspect.
- Right answer: the document is found. NOTES.md says that each word is matched as the start of a word, and that a search ignores spacing and hyphens. A search for witnesses does find it, and witness finds "The witnesses were heard."
- What it did: it found nothing.

**3. A search takes an accent that's a separate character, or a soft hyphen, for the end of a word.**
- Input: release "Joséphine wrote a résumé.", with each é as e and U+0301, as pasted text may have it. Search for sume, and for "jose" in quotes. Or release "inspection" with U+00AD after "in" and "spec", and search for tion, and for "in" in quotes.
- Right answer: nothing is found, as happens when each é is one character. NOTES.md says that a search ignores accents and invisible characters, that a word matches the start of a word, and that a quoted phrase matches whole words.
- What it did: each search found the document, and highlighted a piece of the longer word.

### For the owner to decide
Each of these follows the rules as they're written, and each was seen.
1. **Should a short name be a repeat if only a placeholder touches it?** Mark "Dana Reyes". In "reyesdana@example.org", only "reyes" is listed, since "Dana" is short and inside a word. Withholding it leaves no repeats, the release says "█dana@example.org", and a search for "dana" in quotes finds that.
2. **Should these count as parts?** None of them is listed, so nothing stops its release:

   | Marked | Still shows |
   |-|-|
   | dana.reyes@mail.example.org | Reyes, Dana |
   | the witness Dana Hen-⏎derson of Elm Road | Henderson |
   | 212-555-0142 | 555-0142 |
   | 4111-1111-1111-4471 | card ending 4471 |
   | Robert He | Bob, Mr He |

3. **Should padding further along a line be cut too?** It's only cut where it touches a placeholder. In a table that's lined up with spaces, "Reyes," or "Dana Reyes (son)" keeps all the spaces after the comma or the bracket. The next column then tells exactly how long the name was.
4. **Should a save wait if a mark would move to another line with the same text?** In "Informant?⏎Yes⏎Insured?⏎Yes", mark the first "Yes", and then swap the two questions. That's saved at once, as "Insured?⏎█⏎Informant?⏎Yes". The "Yes" that now shows is an open repeat, but a supervisor who cleared a "Yes" there before may well clear it again.
5. **Is it enough to ask for confirmation when a name is both moved and respelled?** With "Smyth" marked, deleting it and typing "Smith" two lines down waits, as README.md says. Once that's confirmed, "Smith" shows and isn't a repeat.
6. **Should a corrected release keep its paragraph numbers?** This is the open question in NOTES.md. "One.⏎⏎Two." was withdrawn, given a new first paragraph and released again. It has the same address, where ¶2 is now "One."
