// Works out what a file is searched for: each detail that it withholds, and the parts of those.
import codec
import sha256
import unicode
import ../share/reasons { Reason }
import ../share/span { Span }
import ./case_file { CaseFile }
import ./character_kinds
import ./document { Phrase }
import ./ignoring
import ./matching
import ./parts
import ./scanning { Repeat }

// Something that's withheld, or a part of that, as it was first typed. It has every reason that
// it's been marked for, and those of every detail that it's a part of.
pub data Detail {
  id: Text = "",  // Only a whole detail has one.
  text: Text,
  is_part: Bool = false,  // A part that's also a whole detail is only that detail.
  reasons: List<Reason> = [],
  sources: Set<Text> = Set(),  // the ids of the details that it's a part of
  repeats: List<Repeat> = [],
}

// A detail may be a whole document, and have thousands of parts, so those go by a digest of its
// key.
fn id_of(key: Str) -> Text { codec.base64(sha256.sha256(key)) }

// Gives them by their keys, with no repeats yet. Whole details come before parts.
pub fn in_file(file: CaseFile) -> Map<Text, Detail> {
  claim every phrase: Phrase {
    if file.withholds(phrase) { has_detail_for(phrase, result) }
  }

  claim has_every_part(file, result)

  var by_key = details_and_parts(file)
  prove every phrase: Phrase {
    every key, detail in by_key {
      if has_part_for(phrase, key, by_key) and ignoring.is_ignored(file, key, detail) {
        ignoring.was_ignored_for(phrase, key, file)
      }
    }
  }

  by_key.retain((key, detail) => not ignoring.is_ignored(file, key, detail))
  by_key
}

// The same, along with the parts that are ignored.
pub fn details_and_parts(file: CaseFile) -> Map<Text, Detail> {
  claim every phrase: Phrase {
    if file.withholds(phrase) {
      has_detail_for(phrase, result) and has_parts_for(phrase, result)
    }
  }

  phrases = withheld_phrases(file)
  with_parts(grouped(phrases), phrases)
}

fn withheld_phrases(file: CaseFile) -> List<Phrase> {
  claim every phrase: Phrase { result.has(phrase) == file.withholds(phrase) }

  file.documents.flat_map(it => it.marked_phrases()) + file.remembered
}

fn grouped(phrases: [Phrase]) -> Map<Text, Detail> {
  claim every phrase in phrases { has_detail_for(phrase, result) }

  var by_key = Map<Text, Detail>()
  for done, phrase in phrases {
    invariant every key, detail in by_key { not detail.is_part and detail.id == id_of(key) }
    invariant every i in 0..done { has_detail_for(phrases[i], by_key) }

    (key, text) = (matching.key_of(phrase.text, :repeats), without_outer_punctuation(phrase.text))
    edit detail = by_key.get_or_insert(key, Detail { id: id_of(key), text })
    detail.reasons = merged(detail.reasons, [phrase.reason])
  }

  by_key
}

// Someone who selects a name may catch the comma after it. A bracket stays if its partner does, as
// in "(202) 555-0142".
fn without_outer_punctuation(phrase: Str) -> Str {
  (lead, rest) = unicode.split_prefix_where(phrase, is_outer)
  (first, last) = (lead.size, lead.size + unicode.split_suffix_where(rest, is_outer).0.size)
  if last - first == phrase.size { return phrase }
  var start = first, end = last
  for pair in brackets(phrase) {
    if first <= pair.start < last { end = max(end, pair.end) }
    if first < pair.end <= last { start = min(start, pair.start) }
  }

  phrase[start..end]
}

fn is_outer(char: Char) -> Bool {
  character_kinds.is_punctuation(char) or character_kinds.is_unseen(char)
}

// Each pair of brackets, with what's between them.
fn brackets(phrase: Str) -> List<Span> {
  var pairs = List<Span>(), starts_by_closer = Map<Char, List<Size>>()
  for (at, char) in unicode.char_indices(phrase) {
    if closer_of(char) is some(closer) {
      starts_by_closer.get_or_insert(closer, []).push(at)
    } else if edit starts_by_closer.get(char) is some(starts) and starts.pop() is some(start) {
      pairs.push(Span { start, end: at + char.utf8_size() })
    }
  }

  pairs
}

// Unicode has a closing bracket next to its opening one, or next but one.
fn closer_of(char: Char) -> Char? {
  if char == '<' { return '>' }
  if unicode.category(char) is not :open_punctuation { return none }
  [1, 2]
    .filter_map(step => Char.of(Int(char) + step))
    .first_where(it => unicode.category(it) is :close_punctuation)
}

// Each phrase is split, since two spellings of a detail may have different parts.
fn with_parts(wholes: Map<Text, Detail>, phrases: [Phrase]) -> Map<Text, Detail> {
  proved require every phrase in phrases { has_detail_for(phrase, wholes) }
  claim every phrase in phrases {
    has_detail_for(phrase, result) and has_parts_for(phrase, result)
  }

  var by_key = copy wholes
  for done, phrase in phrases {
    invariant loses_nothing(wholes, by_key)
    invariant every i in 0..done { has_parts_for(phrases[i], by_key) }

    add_parts(edit by_key, parts.of(phrase.text), wholes[matching.key_of(phrase.text, :repeats)])
  }

  by_key
}

fn add_parts(edit by_key: Map<Text, Detail>, texts: [Text], whole: Detail) {
  claim loses_nothing(old by_key, by_key)
  claim every text in texts { comes_from(whole, matching.key_of(text, :repeats), by_key) }

  for done, text in texts {
    invariant loses_nothing(old by_key, by_key)
    invariant every i in 0..done {
      comes_from(whole, matching.key_of(texts[i], :repeats), by_key)
    }

    key = matching.key_of(text, :repeats)
    edit detail = by_key.get_or_insert(key, Detail { text, is_part: true })
    detail.reasons = merged(detail.reasons, whole.reasons)
    detail.sources.add(whole.id)
  }
}

fn merged(some_reasons: [Reason], others: [Reason]) -> List<Reason> {
  claim every reason: Reason {
    result.has(reason) == (some_reasons.has(reason) or others.has(reason))
  }

  Reason.all.filter(it => some_reasons.has(it) or others.has(it))
}

// ## What the claims mean

spec fn has_detail_for(phrase: Phrase, by_key: Map<Text, Detail>) -> Bool {
  by_key.get(matching.key_of(phrase.text, :repeats)) is some(detail)
    and not detail.is_part
    and detail.id == id_for(phrase)
    and detail.reasons.has(phrase.reason)
}

pub spec fn id_for(phrase: Phrase) -> Text { id_of(matching.key_of(phrase.text, :repeats)) }

pub spec fn is_part_of(phrase: Phrase, key: Str) -> Bool {
  any text in parts.of(phrase.text) { matching.key_of(text, :repeats) == key }
}

pub spec fn has_every_part(file: CaseFile, by_key: Map<Text, Detail>) -> Bool {
  every phrase: Phrase {
    every key: Text {
      if file.withholds(phrase) and is_part_of(phrase, key) {
        has_part_for(phrase, key, by_key) or ignoring.was_ignored_for(phrase, key, file)
      }
    }
  }
}

spec fn has_parts_for(phrase: Phrase, by_key: Map<Text, Detail>) -> Bool {
  every key: Text {
    if is_part_of(phrase, key) { has_part_for(phrase, key, by_key) }
  }
}

spec fn has_part_for(phrase: Phrase, key: Str, by_key: Map<Text, Detail>) -> Bool {
  by_key.get(key) is some(detail)
    and detail.reasons.has(phrase.reason)
    and detail.sources.has(id_for(phrase))
}

spec fn comes_from(whole: Detail, key: Str, by_key: Map<Text, Detail>) -> Bool {
  by_key.get(key) is some(detail)
    and detail.sources.has(whole.id)
    and (every reason in whole.reasons { detail.reasons.has(reason) })
}

spec fn loses_nothing(before: Map<Text, Detail>, after: Map<Text, Detail>) -> Bool {
  every key, was in before {
    after.get(key) is some(now)
      and (now.id, now.is_part) == (was.id, was.is_part)
      and (every reason in was.reasons { now.reasons.has(reason) })
      and (every id in was.sources { now.sources.has(id) })
  }
}
