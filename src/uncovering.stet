// Refuses an edit that would take a word out of a mark, and leave it showing more often.
import ../share/span { Span }
import ./carrying { Carried }
import ./document { Document }
import ./redaction { Mark }
import ./words/edit_words { Counts, Word }

// Why an edit is refused: it would show a word of this marked passage.
pub data Uncovered { passage: Text }

// `carried` says where each of the marks in `before` is in `after`.
pub fn check(carried: [Carried], before: Document, after: Document) {
  claim if succeeds {
    every one in carried {
      every word: Text { not uncovers(word, one, before, after) }
    }
  }

  claim if fails refusal { has_cause(refusal, carried, before, after) }

  shown_more = Counts(shown_words(after)).surplus(Counts(shown_words(before)))
  prove every word: Text {
    shown_more.has(word) == (times_shown(after, word) > times_shown(before, word))
  }

  check_none_lost(shown_more, carried, before, after)
}

// Fails if a mark has lost one of the `watched` words.
fn check_none_lost(watched: Set<Text>, carried: [Carried], before: Document, after: Document) {
  claim if succeeds {
    every one in carried { keeps_all(watched, one, before, after) }
  }

  claim if fails refusal {
    any one in carried {
      quotes(refusal, one.mark, before) and not keeps_all(watched, one, before, after)
    }
  }

  old_words = words_among(before, watched)
  new_words = words_among(after, watched)

  // Thousands of marks may have come to cover one long replacement, which is only counted once.
  var kept = Map<Span?, Counts>()
  for done, one in carried {
    invariant every i in 0..done { keeps_all(watched, carried[i], before, after) }
    invariant every span, counts in kept {
      every word: Text { counts.of(word) == times_in(after, span, word) }
    }

    if not kept.has(one.span) { kept[one.span] = Counts(words_in(after, one.span)) }
    lost = Counts(words_in(before, one.mark.span)).surplus(kept[one.span])
    if lost.any(word => watched.has(word)) or loses_partly_marked_word(one, old_words, new_words) {
      fail Uncovered { passage: one.mark.span.read(before.text) }
    }
  }
}

// A mark may hide just a part of a word, and then it's the whole word that would show.
fn loses_partly_marked_word(one: Carried, old_words: [Word], new_words: [Word]) -> Bool {
  proved require edit_words.are_in_order(old_words), edit_words.are_in_order(new_words)
  claim result == (any word: Text { loses_cut_word(word, one, old_words, new_words) })

  had = edit_words.touched(old_words, one.mark.span)
  has = if one.span is some(span) { edit_words.touched(new_words, span) } else { [] }
  prove every word in had {
    had.count(it => it.key == word.key)
        == edit_words.times_touched(old_words, one.mark.span, word.key)
      and has.count(it => it.key == word.key)
        == edit_words.times_touched(new_words, one.span, word.key)
      and (one.mark.span.contains(word.span)
        or edit_words.is_cut(old_words, one.mark.span, word.key))
  }

  had.any(word => {
    not one.mark.span.contains(word.span)
      and had.count(it => it.key == word.key) > has.count(it => it.key == word.key)
  })
}

fn shown_words(typed: Document) -> List<Text> {
  claim every word: Text { edit_words.times(result, word) == times_shown(typed, word) }

  visible = redaction.redact(typed.text, typed.marks)
  var shown = List<Text>()
  for done, next in visible {
    invariant every word: Text {
      edit_words.times(shown, word) == visible[..done].sum(it => edit_words.times_in(it.text, word))
    }

    shown.append(edit_words.keys(next.text))
  }

  shown
}

fn words_in(typed: Document, span: Span?) -> List<Text> {
  claim every word: Text {
    edit_words.times(result, word) == times_in(typed, span, word)
  }

  if span is some(marked) { edit_words.keys(marked.read(typed.text)) } else { [] }
}

fn words_among(typed: Document, watched: Set<Text>) -> List<Word> {
  claim edit_words.are_in_order(result)
  claim every word: Text {
    every span: Span {
      edit_words.is_cut(result, span, word) == (watched.has(word) and cuts(typed, span, word))
    }
  }

  claim every word in watched {
    every span: Span? {
      edit_words.times_touched(result, span, word) == times_touched(typed, span, word)
    }
  }

  edit_words.of(typed.text).filter(it => watched.has(it.key))
}

// ## What the claims mean

pub spec fn has_cause(
  refusal: Uncovered,
  carried: [Carried],
  before: Document,
  after: Document,
) -> Bool {
  any one in carried {
    any word: Text {
      quotes(refusal, one.mark, before) and uncovers(word, one, before, after)
    }
  }
}

spec fn quotes(refusal: Uncovered, mark: Mark, typed: Document) -> Bool {
  typed.text.slice(mark.span.start, mark.span.end) == refusal.passage
}

spec fn uncovers(word: Str, one: Carried, before: Document, after: Document) -> Bool {
  loses(word, one, before, after) and times_shown(after, word) > times_shown(before, word)
}

spec fn keeps_all(watched: Set<Text>, one: Carried, before: Document, after: Document) -> Bool {
  every word: Text { not (watched.has(word) and loses(word, one, before, after)) }
}

spec fn loses(word: Str, one: Carried, before: Document, after: Document) -> Bool {
  times_in(after, one.span, word) < times_in(before, one.mark.span, word)
    or (cuts(before, one.mark.span, word)
      and times_touched(after, one.span, word) < times_touched(before, one.mark.span, word))
}

spec fn loses_cut_word(word: Str, one: Carried, old_words: [Word], new_words: [Word]) -> Bool {
  edit_words.is_cut(old_words, one.mark.span, word)
    and edit_words.times_touched(new_words, one.span, word)
      < edit_words.times_touched(old_words, one.mark.span, word)
}

pub spec fn times_shown(typed: Document, word: Str) -> Int {
  redaction.redact(typed.text, typed.marks).sum(it => edit_words.times_in(it.text, word))
}

pub spec fn times_in(typed: Document, span: Span?, word: Str) -> Int {
  marked = span else return 0
  passage = typed.text.slice(marked.start, marked.end) else return 0
  edit_words.times_in(passage, word)
}

pub spec fn times_touched(typed: Document, span: Span?, word: Str) -> Int {
  edit_words.times_touched(edit_words.of(typed.text), span, word)
}

pub spec fn cuts(typed: Document, span: Span, word: Str) -> Bool {
  edit_words.is_cut(edit_words.of(typed.text), span, word)
}
