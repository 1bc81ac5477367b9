// One typed document, with the decisions that have been made about its text.
import ../share/reasons { Reason }
import ../share/span { Span }
import ./carrying { Carried }
import ./comparison
import ./ink
import ./redaction { Mark }
import ./words { Counts, Word }

// A form shows the message that follows each `where`.
pub type Title = Text
  where not it.is_blank() and it.char_count() <= 200 and not it.has('\n'),
    "Enter a title of up to 200 characters, on one line."

pub type Body = Text
  where it.char_count() <= 50_000, "Keep the text to 50,000 characters, or split it in two."

// A document as it's typed.
pub data Wording { title: Title, body: Body }

// A supervisor's decision that a repeat may be shown, though the same words are withheld elsewhere
// for these reasons.
pub data Clearance { span: Span, reasons: List<Reason> }

// The title and the body are kept as one text, so a title is marked, checked for repeats and
// redacted by the same code as the rest.
pub data Document {
  id: Int,
  text: Text,
  version: Int = 1,  // This goes up whenever the text changes.
  marks: List<Mark> = [],
  clearances: List<Clearance> = [],
} where marks.all(mark => mark.span.fits(text))

const title_end = "\n\n"

pub fn Wording.as_text(self) -> Text { "{@title}{title_end}{@body}" }

pub fn Document.title(self) -> Str { @text.cut_text(title_end).0 }

pub fn Document.wording(self) -> Wording {
  (title, body) = @text.cut_text(title_end)
  Wording { title: Text(title), body: Text(body else "") }
}

// Some words that are withheld, wherever they came from.
pub data Phrase { text: Text, reason: Reason }

pub fn Document.marked_phrases(self) -> List<Phrase> {
  claim every phrase: Phrase { result.has(phrase) == @has_mark_on(phrase) }

  @marks.map(mark => Phrase { text: mark.span.read(@text), reason: mark.reason })
}

pub spec fn Document.has_mark_on(self, phrase: Phrase) -> Bool {
  any mark in @marks {
    mark.reason == phrase.reason and @text.slice(mark.span.start, mark.span.end) == phrase.text
  }
}

// Two details can share a place, as "Weis" and "Weiss" do in "Weiß". Clearing it for one of them
// mustn't reopen it for the other.
pub fn Document.clear(edit self, span: Span, why: [Reason]) {
  claim every now in @clearances {
    every reason in now.reasons {
      (now.span == span and why.has(reason))
        or (any was in old @clearances { was.span == now.span and was.reasons.has(reason) })
    }
  }

  earlier = @clearances.filter(it => it.span == span).flat_map(it => it.reasons)
  @reopen(span)
  @clearances.push(Clearance { span, reasons: reasons.in_order(earlier + why) })
}

pub fn Document.reopen(edit self, span: Span) { @clearances.retain(it => it.span != span) }

// ## Editing

// Why an edit is refused: it would show a word of this marked passage.
pub data Uncovered { passage: Text }

// Each repeat was cleared in the light of the old text, so it has to be looked at again.
pub fn Document.retyped(self, text: Str) -> Document {
  claim if succeeds { result.id == @id and result.text == text }
  claim if succeeds { result.clearances.is_empty() and result.version > @version }

  // A word only shows more often than it did if no mark has lost it.
  claim if succeeds {
    every mark in @marks {
      every word: Text {
        result.times_shown(word) <= @times_shown(word)
          or @times_in(mark.span, word) == 0
          or (any kept in result.marks {
            kept.reason == mark.reason
              and result.times_in(kept.span, word) >= @times_in(mark.span, word)
          })
      }
    }
  }

  // The same goes for the whole of a word that's only partly marked.
  claim if succeeds {
    every mark in @marks {
      every word: Text {
        result.times_shown(word) <= @times_shown(word)
          or not @cuts(mark.span, word)
          or (any kept in result.marks {
            kept.reason == mark.reason
              and result.times_touched(kept.span, word) >= @times_touched(mark.span, word)
          })
      }
    }
  }

  // A rewrap leaves each mark on its own characters, with its own reason, and makes no other.
  claim if succeeds and ink.differ_only_in_spacing(@text, text) and @has_no_blank_mark() {
    (every mark in @marks {
      any kept in result.marks { is_same_mark(kept, text, mark, @text) }
    })
      and (every kept in result.marks {
        any mark in @marks { is_same_mark(kept, text, mark, @text) }
      })
  }

  // A passage that stands just once, before and after, keeps its mark and its reason. A rewrap can
  // look like such a move, and then the mark stays on another copy of the same characters.
  claim if succeeds {
    every mark in @marks {
      every place: Span {
        if comparison.moves_to(place, text, mark.span, @text) {
          any kept in result.marks {
            kept.reason == mark.reason
              and ((kept.span.start <= place.start and place.end <= kept.span.end)
                or ink.is_copy(kept.span, text, mark.span, @text))
          }
        }
      }
    }
  }

  // A refusal quotes a mark that would have lost a word, which would then have shown more often.
  claim if fails refusal {
    @has_cause(refusal, text, carrying.carry(@marks, @text, text))
  }

  // That would allow any refusal if marks were carried badly, so here are some that it never makes.
  claim if @is_only_rearranged(text) { succeeds }

  carried = carrying.carry(@marks, @text, text)
  edited = @with_carried(text, carried)
  prove if @is_only_rearranged(text) {
    every one in carried {
      one.span is some(span)
        and text.slice(span.start, span.end) == @text.slice(one.mark.span.start, one.mark.span.end)
    }
  }

  shown_more = Counts(edited.shown_words()).surplus(Counts(@shown_words()))
  prove every word: Text {
    shown_more.has(word) == (edited.times_shown(word) > @times_shown(word))
  }

  prove every word: Text { edited.times_in(none, word) == 0 }
  check_none_lost(shown_more, carried, self, edited)
  edited
}

fn Document.with_carried(self, text: Str, carried: [Carried]) -> Document {
  Document { id: @id, text, version: @version + 1, marks: carrying.new_marks(carried) }
}

// Fails if a mark has lost one of the `watched` words.
fn check_none_lost(watched: Set<Text>, carried: [Carried], before: Document, after: Document) {
  claim if succeeds {
    every one in carried { keeps_all(watched, one, before, after) }
  }

  claim if fails refusal {
    any one in carried {
      before.quotes(one.mark, refusal) and not keeps_all(watched, one, before, after)
    }
  }

  old_words = before.words_among(watched)
  new_words = after.words_among(watched)

  // Thousands of marks may have come to cover one long replacement, which is only counted once.
  var kept = Map<Span?, Counts>()
  for done, one in carried {
    invariant every i in 0..done { keeps_all(watched, carried[i], before, after) }
    invariant every span, counts in kept {
      every word: Text { counts.of(word) == after.times_in(span, word) }
    }

    if not kept.has(one.span) { kept[one.span] = Counts(after.words_in(one.span)) }
    lost = Counts(before.words_in(one.mark.span)).surplus(kept[one.span])
    if lost.any(word => watched.has(word)) or loses_partly_marked_word(one, old_words, new_words) {
      fail Uncovered { passage: one.mark.span.read(before.text) }
    }
  }
}

// A mark may hide just a part of a word, and then it's the whole word that would show.
fn loses_partly_marked_word(one: Carried, old_words: [Word], new_words: [Word]) -> Bool {
  proved require words.are_in_order(old_words), words.are_in_order(new_words)
  claim result == (any word: Text { loses_cut_word(word, one, old_words, new_words) })

  had = words.touched(old_words, one.mark.span)
  has = if one.span is some(span) { words.touched(new_words, span) } else { [] }
  prove every word in had {
    had.count(it => it.key == word.key) == words.times_touched(old_words, one.mark.span, word.key)
      and has.count(it => it.key == word.key) == words.times_touched(new_words, one.span, word.key)
      and (one.mark.span.contains(word.span) or words.is_cut(old_words, one.mark.span, word.key))
  }

  had.any(word => {
    not one.mark.span.contains(word.span)
      and had.count(it => it.key == word.key) > has.count(it => it.key == word.key)
  })
}

fn Document.shown_words(self) -> List<Text> {
  claim every word: Text { words.times(result, word) == @times_shown(word) }

  passages = redaction.redact(@text, @marks)
  var shown = List<Text>()
  for done, passage in passages {
    invariant every word: Text {
      words.times(shown, word) == passages[..done].sum(it => words.times_in(it.text, word))
    }

    shown.append(words.keys(passage.text))
  }

  shown
}

fn Document.words_in(self, span: Span?) -> List<Text> {
  claim every word: Text { words.times(result, word) == @times_in(span, word) }

  if span is some(marked) { words.keys(marked.read(@text)) } else { [] }
}

fn Document.words_among(self, watched: Set<Text>) -> List<Word> {
  claim words.are_in_order(result)
  claim every word: Text {
    every span: Span {
      words.is_cut(result, span, word) == (watched.has(word) and @cuts(span, word))
    }
  }

  claim every word in watched {
    every span: Span? {
      words.times_touched(result, span, word) == @times_touched(span, word)
    }
  }

  words.of(@text).filter(it => watched.has(it.key))
}

// ## What the claims mean

// Spacing can't be marked by itself.
spec fn Document.has_no_blank_mark(self) -> Bool {
  every mark in @marks { ink.has_ink(mark.span, @text) }
}

spec fn is_same_mark(kept: Mark, after: Str, mark: Mark, before: Str) -> Bool {
  kept.reason == mark.reason and ink.is_same_place(kept.span, after, mark.span, before)
}

// Whether the edit adds no word, and each mark is on whole words that stand once before and after,
// with no other copy that a rewrap could have left it on.
spec fn Document.is_only_rearranged(self, text: Str) -> Bool {
  comparison.adds_no_word(@text, text)
    and (every mark in @marks {
      (any place: Span {
        comparison.moves_to(place, text, mark.span, @text)
          and (every other: Span {
            other == place or not ink.is_copy(other, text, mark.span, @text)
          })
      }) and (every word: Text { not @cuts(mark.span, word) })
    })
}

spec fn Document.has_cause(self, refusal: Uncovered, text: Str, carried: [Carried]) -> Bool {
  proposed = @with_carried(text, carried)
  any one in carried {
    any word: Text {
      @quotes(one.mark, refusal)
        and loses(word, one, self, proposed)
        and proposed.times_shown(word) > @times_shown(word)
    }
  }
}

spec fn Document.quotes(self, mark: Mark, refusal: Uncovered) -> Bool {
  @text.slice(mark.span.start, mark.span.end) == refusal.passage
}

spec fn keeps_all(watched: Set<Text>, one: Carried, before: Document, after: Document) -> Bool {
  every word: Text { not (watched.has(word) and loses(word, one, before, after)) }
}

spec fn loses(word: Str, one: Carried, before: Document, after: Document) -> Bool {
  after.times_in(one.span, word) < before.times_in(one.mark.span, word)
    or (before.cuts(one.mark.span, word)
      and after.times_touched(one.span, word) < before.times_touched(one.mark.span, word))
}

spec fn loses_cut_word(word: Str, one: Carried, old_words: [Word], new_words: [Word]) -> Bool {
  words.is_cut(old_words, one.mark.span, word)
    and words.times_touched(new_words, one.span, word)
      < words.times_touched(old_words, one.mark.span, word)
}

spec fn Document.times_shown(self, word: Str) -> Int {
  redaction.redact(@text, @marks).sum(passage => words.times_in(passage.text, word))
}

spec fn Document.times_in(self, span: Span?, word: Str) -> Int {
  marked = span else return 0
  passage = @text.slice(marked.start, marked.end) else return 0
  words.times_in(passage, word)
}

spec fn Document.times_touched(self, span: Span?, word: Str) -> Int {
  words.times_touched(words.of(@text), span, word)
}

spec fn Document.cuts(self, span: Span, word: Str) -> Bool {
  words.is_cut(words.of(@text), span, word)
}
