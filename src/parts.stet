// Picks out the words and numbers of a passage that could give it away by themselves.
import unicode
import ../share/common_words
import ./character_kinds
import ./words/part_words { count, is_apostrophe, kind_of, last_seen }

const fewest_digits = 4
const fewest_letters = 2

// In a longer passage, only a word that has a capital is likely to be a name. One that has no
// spacing, such as a mail address, is short however many runs it has.
const most_runs_in_short_passage = 4

// Gives them in order, as they were typed. One that's typed twice comes twice.
pub fn of(passage: Str) -> List<Text> {
  all = part_words.of(passage)
  is_short = all.size <= most_runs_in_short_passage or not has_spacing_inside(passage)
  var found = List<Text>()
  for run in all {
    typed = run.span.read(passage)
    if run.kind is :digit {
      found.append(number_parts(typed))
    } else if word_part(typed, is_short) is some(word) {
      found.push(word)
    }
  }

  found
}

fn has_spacing_inside(passage: Str) -> Bool {
  unicode.trim_where(passage, character_kinds.is_unseen).chars.any(it => it.is_space())
}

// The whole number, and then the groups that its punctuation divides it into.
fn number_parts(run: Str) -> List<Text> {
  var pieces = unicode.split_where(run, it => kind_of(it) is :other)
  if pieces.size > 1 { pieces.insert(0, run) }
  pieces.filter(it => count(it, :digit) >= fewest_digits).map(it => Text(it))
}

fn word_part(run: Str, is_in_short_passage: Bool) -> Text? {
  word = without_final_s(run)
  is_part = (is_in_short_passage or word.chars.any(is_capital))
    and count(word, :letter) >= fewest_letters
    and not is_common(word)
  if is_part { Text(word) } else { none }
}

fn without_final_s(word: Str) -> Str {
  from word

  var rest = word
  if last_seen(edit rest) is some('s' | 'S') and last_seen(edit rest).map(is_apostrophe) == true {
    return rest
  }

  word
}

const common: Set<Text> =
  Set.of(common_words.lists.flat_map(list => list.words.words().map(it => Text(it))))

// This doesn't go by the word's key, or else the surnames Đỗ and Tô would pass for "do" and "to".
fn is_common(word: Str) -> Bool {
  var plain = ""
  for char in word.chars {
    if is_apostrophe(char) {
      plain.push('\'')
    } else if not unicode.is_default_ignorable(char) {
      plain.push_char(unicode.lower_char(char))
    }
  }

  common.has(plain)
}

// The second test is for letters such as ǅ, which is half a capital.
fn is_capital(char: Char) -> Bool { unicode.is_upper(char) or unicode.lower_char(char) != char }
