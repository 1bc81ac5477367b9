// What a word is for a detail's parts: a run of letters, or a run of digits. Unlike an edit's word,
// it keeps "O'Neill" and "184,500" whole, and cuts "AB1234" in two.
import unicode
import ../../share/span { Span }
import ../character_kinds

// An accent or an invisible character goes with whatever it follows.
pub type Kind = letter | digit | attached | other

pub data Run { kind: Kind, span: Span }

pub fn of(passage: Str) -> List<Run> {
  var found = List<Run>()
  for (start, char) in unicode.char_indices(passage) {
    (kind, span) = (kind_of(char), Span { start, end: start + char.utf8_size() })
    if found.last() is some(last) and continues(last, kind, passage[last.span.end..start]) {
      found[found.size - 1].span = last.span.joined(span)
    } else if kind is :letter | :digit {
      found.push(Run { kind, span })
    }
  }

  found
}

// Whether a character of this kind is in the run, with `gap` between them.
fn continues(run: Run, kind: Kind, gap: Str) -> Bool {
  if kind is :attached { return gap.is_empty() }
  if kind != run.kind { return false }
  var rest = gap
  between = last_seen(edit rest) else return true
  last_seen(edit rest) is none
    and if kind is :digit {
      character_kinds.is_punctuation(between)
    } else {
      is_apostrophe(between)
    }
}

pub fn kind_of(char: Char) -> Kind {
  if unicode.is_default_ignorable(char) or unicode.mark_category(char) is not none {
    :attached
  } else if unicode.is_digit(char) {
    :digit
  } else if unicode.is_letter(char) and not is_apostrophe(char) {
    :letter
  } else {
    :other
  }
}

pub fn count(run: Str, kind: Kind) -> Int { run.char_list().count(it => kind_of(it) == kind) }

// Anything that's typed for one. Unicode counts some of them as letters.
pub fn is_apostrophe(char: Char) -> Bool {
  char is '\'' | '‘' | '’' | '‛' | '`' | '´' | '′' | '\u{2b9}' | '\u{2bb}'..='\u{2bf}' | '\u{5f3}'
    | '\u{ff07}'
}

// Takes off the last character that can be seen.
pub fn last_seen(edit text: Str) -> Char? {
  text = unicode.split_suffix_where(text, unicode.is_default_ignorable).0
  text.next_back()
}
