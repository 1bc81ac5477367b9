// Picks out the words and numbers of a passage that could give it away by themselves.
import unicode
import ../share/common_words
import ../share/span { Span }
import ./matching
import ./character_kinds

const fewest_digits = 4
const fewest_letters = 2

// In a longer passage, only a word that has a capital is likely to be a name. One that has no
// spacing, such as a mail address, is short however many runs it has.
const most_runs_in_short_passage = 4

// Gives them in order, as they were typed. One that's typed twice comes twice.
pub fn of(passage: Str) -> List<Text> {
  all = runs(passage)
  is_short = all.size <= most_runs_in_short_passage or not has_spacing_inside(passage)
  var found = List<Text>()
  for run in all {
    typed = run.span.read(passage)
    if run.kind is :digit {
      found.append(number_parts(typed))
    } else if word_part(typed, is_short) is some(word) {
      found.push(word)
    }
  }

  found
}

fn has_spacing_inside(passage: Str) -> Bool {
  unicode.trim_where(passage, character_kinds.is_unseen).chars.any(it => it.is_space())
}

// The whole number, and then the groups that its punctuation divides it into.
fn number_parts(run: Str) -> List<Text> {
  var pieces = unicode.split_where(run, it => kind_of(it) is :other)
  if pieces.size > 1 { pieces.insert(0, run) }
  pieces.filter(it => count(it, :digit) >= fewest_digits).map(it => Text(it))
}

fn word_part(run: Str, is_in_short_passage: Bool) -> Text? {
  word = without_final_s(run)
  is_part = (is_in_short_passage or word.chars.any(is_capital))
    and count(word, :letter) >= fewest_letters
    and not is_common(word)
  if is_part { Text(word) } else { none }
}

fn without_final_s(word: Str) -> Str {
  from word

  var rest = word
  if last_seen(edit rest) is some('s' | 'S') and last_seen(edit rest).map(is_apostrophe) == true {
    return rest
  }

  word
}

// Takes off the last character that can be seen.
fn last_seen(edit text: Str) -> Char? {
  text = unicode.split_suffix_where(text, unicode.is_default_ignorable).0
  text.next_back()
}

const common: Set<Text> =
  Set.of(common_words.lists.flat_map(list => list.words.words().map(it => Text(it))))

// This doesn't go by the word's key, or else the surnames Đỗ and Tô would pass for "do" and "to".
fn is_common(word: Str) -> Bool {
  var plain = ""
  for char in word.chars {
    if is_apostrophe(char) {
      plain.push('\'')
    } else if not unicode.is_default_ignorable(char) {
      plain.push_char(unicode.lower_char(char))
    }
  }

  common.has(plain)
}

// ## Runs

// An accent or an invisible character goes with whatever it follows.
type Kind = letter | digit | attached | other

data Run { kind: Kind, span: Span }

fn runs(passage: Str) -> List<Run> {
  var found = List<Run>()
  for (start, char) in unicode.char_indices(passage) {
    (kind, span) = (kind_of(char), Span { start, end: start + char.utf8_size() })
    if found.last() is some(last) and continues(last, kind, passage[last.span.end..start]) {
      found[found.size - 1].span = last.span.joined(span)
    } else if kind is :letter | :digit {
      found.push(Run { kind, span })
    }
  }

  found
}

// Whether a character of this kind is in the run, with `gap` between them.
fn continues(run: Run, kind: Kind, gap: Str) -> Bool {
  if kind is :attached { return gap.is_empty() }
  if kind != run.kind { return false }
  var rest = gap
  between = last_seen(edit rest) else return true
  last_seen(edit rest) is none
    and if kind is :digit {
      character_kinds.is_punctuation(between)
    } else {
      is_apostrophe(between)
    }
}

fn kind_of(char: Char) -> Kind {
  if unicode.is_default_ignorable(char) or unicode.mark_category(char) is not none {
    :attached
  } else if unicode.is_digit(char) {
    :digit
  } else if unicode.is_letter(char) and not is_apostrophe(char) {
    :letter
  } else {
    :other
  }
}

fn count(run: Str, kind: Kind) -> Int { run.char_list().count(it => kind_of(it) == kind) }

// Anything that's typed for one. Unicode counts some of them as letters.
fn is_apostrophe(char: Char) -> Bool {
  char is '\'' | '‘' | '’' | '‛' | '`' | '´' | '′' | '\u{2b9}' | '\u{2bb}'..='\u{2bf}' | '\u{5f3}'
    | '\u{ff07}'
}

// The second test is for letters such as ǅ, which is half a capital.
fn is_capital(char: Char) -> Bool { unicode.is_upper(char) or unicode.lower_char(char) != char }
