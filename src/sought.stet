// Works out what a file is scanned for: each detail that it withholds, and the parts of those.
import codec
import sha256
import ../share/reasons { Reason }
import ./case_file { CaseFile }
import ./detail_names
import ./document { Phrase }
import ./ignoring
import ./matching
import ./parts

// Something that's looked for, as it was first typed. It has every reason that it's been marked
// for, and those of every detail that it's a part of.
pub data Sought { kind: Kind, text: Text, reasons: List<Reason> = [] }

// A part's `sources` are the ids of the details that it comes from. A part that's also a whole
// detail is only that detail.
pub type Kind = detail(id: Text) | part(sources: Set<Text>)

pub fn Sought.is_part(self) -> Bool { @kind is :part(_) }

// A detail may be a whole document, and have thousands of parts, so those go by a digest of its
// key.
fn id_of(key: Str) -> Text { codec.base64(sha256.sha256(key)) }

// Gives them by their keys. Whole details come before parts.
pub fn in_file(file: CaseFile) -> Map<Text, Sought> {
  claim every phrase: Phrase {
    if file.withholds(phrase) { has_detail_for(phrase, result) }
  }

  claim has_every_part(file, result)

  var by_key = details_and_parts(file)
  prove every phrase: Phrase {
    every key, wanted in by_key {
      if has_part_for(phrase, key, by_key) and ignoring.is_ignored(file, key, wanted) {
        ignoring.was_ignored_for(phrase, key, file)
      }
    }
  }

  by_key.retain((key, wanted) => not ignoring.is_ignored(file, key, wanted))
  by_key
}

// The same, along with the parts that are ignored.
pub fn details_and_parts(file: CaseFile) -> Map<Text, Sought> {
  claim every phrase: Phrase {
    if file.withholds(phrase) {
      has_detail_for(phrase, result) and has_parts_for(phrase, result)
    }
  }

  phrases = withheld_phrases(file)
  with_parts(grouped(phrases), phrases)
}

fn withheld_phrases(file: CaseFile) -> List<Phrase> {
  claim every phrase: Phrase { result.has(phrase) == file.withholds(phrase) }

  file.documents.flat_map(it => it.marked_phrases()) + file.remembered
}

fn grouped(phrases: [Phrase]) -> Map<Text, Sought> {
  claim every phrase in phrases { has_detail_for(phrase, result) }

  var by_key = Map<Text, Sought>()
  for done, phrase in phrases {
    invariant every key, detail in by_key { detail.kind == :detail(id_of(key)) }
    invariant every i in 0..done { has_detail_for(phrases[i], by_key) }

    (key, text) = (matching.key_of(phrase.text, :repeats), detail_names.of(phrase.text))
    edit detail = by_key.get_or_insert(key, Sought { kind: :detail(id_of(key)), text })
    detail.reasons = merged(detail.reasons, [phrase.reason])
  }

  by_key
}

// Each phrase is split, since two spellings of a detail may have different parts.
fn with_parts(wholes: Map<Text, Sought>, phrases: [Phrase]) -> Map<Text, Sought> {
  proved require every phrase in phrases { has_detail_for(phrase, wholes) }
  claim every phrase in phrases {
    has_detail_for(phrase, result) and has_parts_for(phrase, result)
  }

  var by_key = copy wholes
  for done, phrase in phrases {
    invariant loses_nothing(wholes, by_key)
    invariant every i in 0..done { has_parts_for(phrases[i], by_key) }

    whole = wholes[matching.key_of(phrase.text, :repeats)]
    :detail(id) = whole.kind else panic("each phrase has a whole detail")
    add_parts(edit by_key, parts.of(phrase.text), id, whole.reasons)
  }

  by_key
}

fn add_parts(edit by_key: Map<Text, Sought>, texts: [Text], source: Str, why: [Reason]) {
  claim loses_nothing(old by_key, by_key)
  claim every text in texts {
    comes_from(source, why, matching.key_of(text, :repeats), by_key)
  }

  for done, text in texts {
    invariant loses_nothing(old by_key, by_key)
    invariant every i in 0..done {
      comes_from(source, why, matching.key_of(texts[i], :repeats), by_key)
    }

    key = matching.key_of(text, :repeats)
    edit wanted = by_key.get_or_insert(key, Sought { kind: :part(Set()), text })
    wanted.reasons = merged(wanted.reasons, why)
    if edit wanted.kind is :part(sources) { sources.add(source) }
  }
}

fn merged(some_reasons: [Reason], others: [Reason]) -> List<Reason> {
  claim every reason: Reason {
    result.has(reason) == (some_reasons.has(reason) or others.has(reason))
  }

  Reason.all.filter(it => some_reasons.has(it) or others.has(it))
}

// ## What the claims mean

spec fn has_detail_for(phrase: Phrase, by_key: Map<Text, Sought>) -> Bool {
  by_key.get(matching.key_of(phrase.text, :repeats)) is some(detail)
    and detail.kind == :detail(id_for(phrase))
    and detail.reasons.has(phrase.reason)
}

pub spec fn id_for(phrase: Phrase) -> Text { id_of(matching.key_of(phrase.text, :repeats)) }

pub spec fn is_part_of(phrase: Phrase, key: Str) -> Bool {
  any text in parts.of(phrase.text) { matching.key_of(text, :repeats) == key }
}

pub spec fn has_every_part(file: CaseFile, by_key: Map<Text, Sought>) -> Bool {
  every phrase: Phrase {
    every key: Text {
      if file.withholds(phrase) and is_part_of(phrase, key) {
        has_part_for(phrase, key, by_key) or ignoring.was_ignored_for(phrase, key, file)
      }
    }
  }
}

spec fn has_parts_for(phrase: Phrase, by_key: Map<Text, Sought>) -> Bool {
  every key: Text {
    if is_part_of(phrase, key) { has_part_for(phrase, key, by_key) }
  }
}

spec fn has_part_for(phrase: Phrase, key: Str, by_key: Map<Text, Sought>) -> Bool {
  by_key.get(key) is some(wanted)
    and wanted.reasons.has(phrase.reason)
    and knows_source(wanted, id_for(phrase))
}

spec fn comes_from(source: Str, why: [Reason], key: Str, by_key: Map<Text, Sought>) -> Bool {
  by_key.get(key) is some(wanted)
    and knows_source(wanted, source)
    and (every reason in why { wanted.reasons.has(reason) })
}

// A whole detail needs no sources, since it can't be ignored.
spec fn knows_source(wanted: Sought, id: Str) -> Bool {
  wanted.kind is not :part(sources) or sources.has(id)
}

spec fn loses_nothing(before: Map<Text, Sought>, after: Map<Text, Sought>) -> Bool {
  every key, was in before {
    after.get(key) is some(now)
      and (every reason in was.reasons { now.reasons.has(reason) })
      and match was.kind {
        :detail(id) => now.kind == :detail(id)
        :part(had) => now.kind is :part(sources) and (every id in had { sources.has(id) })
      }
  }
}
