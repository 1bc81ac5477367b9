# Reviews

The seven bugs below have been fixed, and the owner has settled the questions. A marked number's long groups and an address's words are now parts. The other answers stand, and README.md's Limits has those that can expose something.

## 2027-01-08, of fa4e277

Three bugs, of which the first can publish words that an officer selected to withhold. None is in the paragraph numbers. ⏎ is a line break, and █ is a placeholder.

### What was tried
All of it was on the built server, by its calls or in Chromium.
- About 2,000 generated files, with 10,000 marks and 10,000 edits. Paragraph numbers agreed on the marking screen, in the public copy, in search results and with a plain count. Nothing panicked, and the list of files was the same after the server was killed and restarted.
- Paragraph links, phones, right-to-left text and a printout. Selecting text after emoji, control characters and a byte order mark, and while the file changes.
- Repeats and searches in several scripts, with accents, hyphens, punctuation and numbers.
- Documents of 40,000 to 50,000 characters, some with 2,900 marks, in five scripts. No save took a second, and text past a limit was refused with a message.
- The calls of a visitor, an officer, a supervisor and a disabled account, going back after signing out, and a release that races a new document or a colleague's change.

### Bugs
**1. A selection changes by itself when a new highlight arrives, so the wrong words are marked.**
- Input: document 1 is "The informant is the sister of Reyes who lives above the bakery." and document 2 is "Reyes was there." An officer drags over "the sister of Reyes who lives above the bakery". Before they choose a reason, a colleague marks "Reyes" in document 2. The officer then presses 3, for Confidential source.
- Right answer: all that was selected is marked, since the text hasn't changed and the officer didn't touch the selection.
- What it did: the selection, and the quote above the reasons, shrank to "the sister of" with no message, and only that was marked. Once the one repeat was withheld, the file was released as "The informant is █ who lives above the bakery.", and a search for bakery found it. The selection shrank on every try.
- It needs no colleague. With 400 ms of network delay, put "Ask Reyes.⏎⏎" before that sentence, mark that "Reyes", and select the long passage straight away. It shrinks in the same way when the reply comes.
- A selection can grow too. With "Reyes" already highlighted inside it, a colleague marked "informant" in the other document, and the selection then began at "informant".

**2. A search misses a word by its start, if it's hyphenated at the end of a line.**
- Input: release "The wit-⏎nesses were heard." and search for witness. Or release "The in-⏎spection failed." and search for inspect.
- Right answer: the document is found. NOTES.md says that each word is matched as the start of a word, and that a search ignores spacing and hyphens. A search for witnesses does find it, and witness finds "The witnesses were heard."
- What it did: it found nothing.

**3. A search takes an accent that's a separate character, or a soft hyphen, for the end of a word.**
- Input: release "Joséphine wrote a résumé.", with each é as e and U+0301, as pasted text may have it. Search for sume, and for "jose" in quotes. Or release "inspection" with U+00AD after "in" and "spec", and search for tion, and for "in" in quotes.
- Right answer: nothing is found, as happens when each é is one character. NOTES.md says that a search ignores accents and invisible characters, that a word matches the start of a word, and that a quoted phrase matches whole words.
- What it did: each search found the document, and highlighted a piece of the longer word.

### For the owner to decide
Each of these follows the rules as they're written, and each was seen.
1. **Should a short name be a repeat if only a placeholder touches it?** Mark "Dana Reyes". In "reyesdana@example.org", only "reyes" is listed, since "Dana" is short and inside a word. Withholding it leaves no repeats, the release says "█dana@example.org", and a search for "dana" in quotes finds that.
2. **Should these count as parts?** None of them is listed, so nothing stops its release:

   | Marked | Still shows |
   |-|-|
   | dana.reyes@mail.example.org | Reyes, Dana |
   | the witness Dana Hen-⏎derson of Elm Road | Henderson |
   | 212-555-0142 | 555-0142 |
   | 4111-1111-1111-4471 | card ending 4471 |
   | Robert He | Bob, Mr He |

3. **Should padding further along a line be cut too?** It's only cut where it touches a placeholder. In a table that's lined up with spaces, "Reyes," or "Dana Reyes (son)" keeps all the spaces after the comma or the bracket. The next column then tells exactly how long the name was.
4. **Should a save wait if a mark would move to another line with the same text?** In "Informant?⏎Yes⏎Insured?⏎Yes", mark the first "Yes", and then swap the two questions. That's saved at once, as "Insured?⏎█⏎Informant?⏎Yes". The "Yes" that now shows is an open repeat, but a supervisor who cleared a "Yes" there before may well clear it again.
5. **Is it enough to ask for confirmation when a name is both moved and respelled?** With "Smyth" marked, deleting it and typing "Smith" two lines down waits, as README.md says. Once that's confirmed, "Smith" shows and isn't a repeat.
6. **Should a corrected release keep its paragraph numbers?** This is the open question in NOTES.md. "One.⏎⏎Two." was withdrawn, given a new first paragraph and released again. It has the same address, where ¶2 is now "One."

## 2027-01-08, a second review, of 4326624

Four more bugs, of which the first takes a mark off a name. The code is the same as above, so those three bugs and six questions are still open.

### What was tried
All of it was on the built server, by its calls or in Chromium.
- Edits to a whole document of up to 39,000 characters, with the same few names marked many times: rewrapping, indenting, replacing a word, numbering, and moving or deleting paragraphs. 400 more generated documents were just rewrapped.
- Double clicks and held keys, marking offline or on a slow network, and going back with a dialog open. Unsaved typing when the officer leaves, reloads or signs out, or a colleague edits, removes or releases.
- Invitations that are repeated, cancelled, disabled or made to a higher rank, and restarts with ADMIN_EMAIL set to someone who has an account.
- An upgrade from the first version's data, a data file cut short, and what's on disk and in the log after a file is deleted.
- A withdrawn release after Back or a lost connection, odd addresses, a printout by staff, and what an open release is sent while the office works.
- Repeats and searches with ligatures, superscripts, signs, dates and more scripts.

### Bugs
**1. Rewrapping lines takes the mark off a name that hasn't moved, and the save isn't refused.**
- Input: the text is "Ask Bob⏎Jones now.⏎⏎Tell Bob Jones later.⏎⏎Pay Bob Jones today.", with all three names marked. Save it as "Ask Bob Jones now.⏎⏎Tell Bob⏎Jones later.⏎⏎Pay Bob Jones today.", and confirm. Only a line break and a space have changed places.
- Right answer: all three stay hidden, or else the save is refused. NOTES.md says that a mark stays with its words, and that a save never takes a word out of a mark and leaves it showing more often. README.md says that such a save is refused.
- What it did: it offered the save, and made it. Two marks were left, and the public copy was "Ask Bob Jones now.⏎⏎Tell █ later.⏎⏎Pay █ today." The name is an open repeat, so a supervisor is asked about it before release.
- It isn't rare. Of 100 generated documents, each of 60 paragraphs with five names marked throughout, 29 had a name showing after a rewrap from 70 columns to 55.
- A mark can also go to someone else. In "The informant is Bob⏎Jones.⏎⏎The mayor is Bob Jones.", mark the first and clear the second, and then move the line break to the second. That gives "The informant is Bob Jones.⏎⏎The mayor is █.", with one open repeat.
- If both are marked, for different reasons, they swap reasons. That leaves no repeat to draw anyone's eye.

**2. A repeat's link picks a different passage, if two repeats start at the same place.**
- Input: in "Dana spoke. Dana Reyes lives here.", mark the first "Dana" and then "Dana Reyes". Document 2 is "Ask Dana Reyes now." On the Repeats screen, follow the link of the repeat of "Dana Reyes", and choose a reason.
- Right answer: "Dana Reyes" is picked and marked, since that's the repeat that was followed.
- What it did: it picked and marked just "Dana", which gave "Ask █ Reyes now." The rest stayed an open repeat.

**3. A search finds a word inside a longer one that starts with a ligature.**
- Input: release "The ﬂight was late. The ﬁre and the ﬂaw.", with U+FB02 and U+FB01, as text from a PDF may have. Search for law, for ire, and for "light" in quotes.
- Right answer: nothing is found, as happens for light when "flight" is typed plainly. NOTES.md says that a word matches the start of a word, and that a quoted phrase matches whole words.
- What it did: each found the document, and highlighted "ﬂaw", "ﬁre" or "ﬂight".

**4. Rewrapping can hide the spacing on both sides of a name.**
- Input: in "They saw⏎Reyes leave with Reyes.", mark both names. Save it as "They saw Reyes⏎leave with Reyes.", and confirm.
- Right answer: "They saw █⏎leave with █." No word has changed, and NOTES.md says that line breaks and all other text stay as typed.
- What it did: the mark took in the space and the line break, and the public copy was "They saw█leave with █."

### For the owner to decide
Each of these was seen, and breaks no written rule.
1. **Should a press be stopped if the list of repeats has just moved?** A supervisor points at Clear for "Reyes Street was shut.", and a colleague decides that repeat. The next row takes its place, so a click 0.2 s later clears "Reyes told the police.", with no message. A double click is safe.
2. **Should a stray click close Start a file?** A click outside that dialog, or Escape, throws away the title and a description of any length, with no question and no notice. A click outside Send back loses its note too. The forms for documents keep what was typed.
3. **Should a printout name the person who printed it?** If someone who's signed in prints a release or a public copy, their name and role are at the top. The office may hand that to a requester.
4. **Should dots and underlining be cut, as padding is?** "Dana Reyes⏎==========" is released as "█⏎==========", and "█ ........ 12" keeps its dots. README.md calls dot leaders a hint, but above a line that's aligned with it they give the exact length.
5. **Should these be repeats?** Each was released with none listed:

   | Marked | Still shows |
   |-|-|
   | كريم, with Arabic kaf and yeh | کریم, the same name from a Persian keyboard |
   | بيت السيد كريم في الشارع الكبير, which is six words with no capitals | كريم |
   | Jean d’Alembert | Alembert |
   | 12/03/1984 | 12/3/1984 |

6. **Should disabling a supervisor cancel the invitations that they sent?** One invited another address, and was then disabled. The link still worked, and gave an officer's account, which may read every file in full.
7. **Should deleting a file erase it from the disk?** The dialog says that it can't be brought back, but its marked text could still be read in the data folder, even after a restart.
