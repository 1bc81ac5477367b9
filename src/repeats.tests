import ../share/reasons { Reason }
import ../share/span { Span }
import ./case_file { Place }
import ./deciding { decide }
import ./document { Wording }
import ./redaction
import ./repeat_counts { count_open }
import ./testing/samples { all_repeats, file_with, mark, memo, place_of, redacted }
import ./testing/typing { chars_with, Gap }
import ./uncovering { Uncovered }

fn open_places(file: CaseFile) -> List<Place> {
  all_repeats(file).filter(it => not it.is_cleared).map(it => it.place)
}

// Each open repeat, as its document's id and its text.
fn open_texts(file: CaseFile) -> List<Text> {
  open_places(file)
    .map(it => "{it.document_id}: {it.span.read(file.document(it.document_id).text)}")
}

// Jo Wu is marked in document 2, and repeated in document 3.
fn one_repeat() -> CaseFile {
  var file = file_with(["Ask Jo Wu.", "JO\nWU knows."])
  mark(edit file, 2, "Jo Wu")
  file
}

test "repeats are found in the same document, in the others and in titles" {
  var file = file_with(["Ask Jo Wu, or jo  wu.", "JO\nWU knows."])
  file.retype_document(1, Wording { title: "The JoWu case", body: "" })
  expect count_open(file) == 0
  mark(edit file, 2, "Jo Wu")
  expect open_texts(file) == ["1: JoWu", "2: jo  wu", "3: JO\nWU"]
}

test "a detail is found whichever accents, hyphens and apostrophes it's typed with" {
  (marked, repeated) = each(
    ("Wałęsa", "WALESA"),
    ("Soren", "Søren"),
    ("محمد", "مُحَمَّد"),
    ("555-1234", "555−1234"),
    ("O'Neill", "O´Neill"),
    ("José Luis", "Jose´ Luis"),
    ("ʻJo Wu,ʼ", "Jo Wu"),
  )
  var file = file_with(["Ask {marked} now.", "{repeated} knows."])
  mark(edit file, 2, marked)
  expect open_texts(file) == ["3: {repeated}"]
}

test "punctuation that was marked along with a name doesn't stop it being found" {
  marked = each(
    "(Jo Wu),",
    "«Jo Wu»",
    "„Jo Wu“",
    "<Jo Wu>",
    "`Jo Wu`",
    "*Jo Wu*",
    "Jo Wu…",
    "Jo Wu，",
    "Jo Wu,—",
    "Jo Wu,\u{200b}",
    "\u{7}(Jo Wu",
  )
  var file = file_with(["Ask {marked} now.", "JO WU knows."])
  mark(edit file, 2, marked)
  expect open_texts(file) == ["3: JO WU"]
}

test "a name is found in an email address, and across the lines of quoted mail" {
  var file =
    file_with(["Ask Dana Reyes.", "From: dana.reyes@example.com\n> ask Dana\n> Reyes today"])
  mark(edit file, 2, "Dana Reyes")
  expect open_texts(file) == ["3: dana.reyes", "3: Dana\n> Reyes"]
  decide(edit file, open_places(file), :withhold, Reason.all)
  expect redacted(file.document(3))
    == "Memo\n\nFrom: [personal]@example.com\n> ask [personal] today"
}

fn punctuation() -> List<Char> { chars_with("P") + "<>`´".char_list() }

// The open repeats in `searched`, once all of `marked` is marked in another document.
fn repeats_of(marked: Str, searched: Str) -> List<Text> {
  var file = file_with([marked, searched])
  mark(edit file, 2, marked)
  open_texts(file)
}

test "no punctuation keeps a repeat from being found, in the mark or in the repeat" {
  for char in punctuation() {
    typed = "Da{char}na {char}{char}Reyes"
    expect repeats_of("Dana Reyes", "{char}{typed}{char}") == ["3: {typed}"]
    expect repeats_of(typed, "Dana Reyes") == ["3: Dana Reyes"]
  }
}

test "punctuation doesn't count toward a detail's length, and by itself has no repeats" {
  for char in punctuation() {
    expect repeats_of("A{char}n", "Pa{char}nel, AN") == ["3: AN"]
    expect repeats_of("{char}{char}{char}", "{char}{char}{char}").is_empty()
  }
}

test "a sign isn't punctuation" {
  sign = each("$", "+", "=", "€", "°")
  expect repeats_of("12{sign}34", "1234, 12{sign}34") == ["3: 12{sign}34"]
}

test "a digit matches the same digit in any script, and no other" {
  // Unicode has each script's digits in a row, from 0 to 9.
  for digits in chars_with("Nd").chunks(10) {
    typed = digits.map(it => "{it}").join("")
    expect repeats_of("0123456789", typed) == ["3: {typed}"]
    expect repeats_of(typed, "0123456789 and 1234567890") == ["3: 0123456789"]
  }
}

test "a repeat stays open until all of it is hidden" {
  var file = one_repeat()
  mark(edit file, 3, "JO")
  expect open_texts(file) == ["3: JO\nWU"]
  mark(edit file, 3, "WU knows", :legal)
  expect count_open(file) == 0
}

test "a detail is found inside other words, unless it has only one or two characters" {
  var file = file_with(["Ann, 42, is planning for 1942 or 42."])
  mark(edit file, 2, "Ann")
  mark(edit file, 2, "42")
  expect open_texts(file) == ["2: ann", "2: 42"]
  expect all_repeats(file).map(it => it.is_inside_word) == [true, false]
}

test "withholding a repeat marks it for each of the detail's reasons" {
  var file = one_repeat()
  mark(edit file, 2, "Jo Wu", :source)
  decide(edit file, open_places(file), :withhold, Reason.all)
  expect redacted(file.document(3)) == "Memo\n\n[personal+source] knows." and count_open(file) == 0
}

test "clearing a repeat settles only that place, until it's reopened" {
  var file = file_with(["Rose", "Rose Street. Rose said so."])
  mark(edit file, 2, "Rose")
  street = place_of(file, 3, "Rose")
  decide(edit file, [street], :clear, Reason.all)
  expect count_open(file) == 1 and not open_places(file).has(street)
  decide(edit file, [street], :reopen, Reason.all)
  expect count_open(file) == 2
}

test "a cleared repeat opens again if its document is edited, or its detail gets a new reason" {
  var file = one_repeat()
  decide(edit file, open_places(file), :clear, Reason.all)
  file.retype_document(2, memo("Please ask Jo Wu."))
  expect count_open(file) == 0
  if each(true, false) {
    file.retype_document(3, memo("JO\nWU knows, and told the police."))
  } else {
    mark(edit file, 2, "Jo Wu", :source)
  }

  expect open_texts(file) == ["3: JO\nWU"]
}

test "a place that has two details can be cleared for one and then the other" {
  var file = file_with(["Weis and Weiss", "Weiß"])
  for (name, reason) in [("Weiss", Reason.personal), ("Weis", Reason.source)] {
    mark(edit file, 2, name, reason)
    expect open_texts(file) == ["3: Weiß"]
    decide(edit file, open_places(file), :clear, Reason.all)
  }

  expect count_open(file) == 0
}

test "only an open repeat can be withheld or cleared" {
  var file = one_repeat()
  expect decide(edit file, [place_of(file, 3, "knows")], :clear, Reason.all) fails _
  places = open_places(file)
  decide(edit file, places, each(:withhold, :clear), Reason.all)
  expect decide(edit file, places, each(:withhold, :clear), Reason.all) fails e
    and e.message.contains("already")
}

test "a detail is forgotten when its last mark is removed, but not when its text is" {
  var unmarked = one_repeat(), retyped = one_repeat(), shortened = one_repeat()
  unmarked.remove_mark(place_of(unmarked, 2, "Jo Wu"), :personal)
  retyped.retype_document(2, memo("Ask."))
  shortened.remove_document(2)
  expect [unmarked, retyped, shortened].map(count_open) == [0, 1, 1]
}

test "a corrected name is looked for, though the word beside it was corrected too" {
  var file = file_with(["Jo Smyth saw it.", "Jo Smith left."])
  mark(edit file, 2, "Jo Smyth")
  file.retype_document(2, memo("Jo Smith heard it."))
  expect open_texts(file) == ["3: Jo Smith"]
}

// ## Parts

fn withhold_all(edit file: CaseFile) { decide(edit file, open_places(file), :withhold, Reason.all) }

test "a name's parts are listed after it, but not inside a repeat of it, even one that's cleared" {
  var file = file_with([
    "Maria Okonkwo fell. Ms Okonkwo is home. Signed: OKONKWO, Maria. Ask Maria Okonkwo.",
  ])
  mark(edit file, 2, "Maria Okonkwo")
  expect open_texts(file) == ["2: Maria Okonkwo", "2: Maria", "2: Okonkwo", "2: OKONKWO"]
  var cleared = copy file
  decide(edit cleared, open_places(file)[..1], :clear, Reason.all)
  expect count_open(cleared) == 3
  withhold_all(edit file)
  expect redacted(file.document(2))
    == "Memo\n\n[personal] fell. Ms [personal] is home. Signed: [personal], [personal]. Ask [personal]."
}

test "a long passage's names and numbers are found, and one that's withheld is a whole detail" {
  advice = "The lawyer for Pat O'Neill's firm would settle for $184,500 within 30 days"
  var file = file_with([advice, "The firm paid ONEILL 184500 in 30 days. Pat saw the patrol."])
  mark(edit file, 2, advice, :legal)
  expect open_texts(file) == ["3: Pat", "3: ONEILL", "3: 184500"]
  withhold_all(edit file)
  expect redacted(file.document(3))
    == "Memo\n\nThe firm paid [legal] in 30 days. [legal] saw the patrol."
  expect open_places(file) == [place_of(file, 3, "pat")]
}

test "each part is withheld for its own detail's reasons" {
  var file = file_with([
    "Daniel Reyes, on (202) 555-0142, saw a fractured wrist.",
    "Her wrist hurts. Mail dreyes@example.com, or call 555 0142 from room 202.",
  ])
  mark(edit file, 2, "Daniel Reyes", :source)
  mark(edit file, 2, "(202) 555-0142")
  mark(edit file, 2, "a fractured wrist", :medical)
  expect open_texts(file) == ["3: reyes", "3: 555 0142", "3: 0142", "3: wrist"]
  withhold_all(edit file)
  expect redacted(file.document(3))
    == "Memo\n\nHer [medical] hurts. Mail d[source]@example.com, or call [personal] from room 202."
}

test "a cleared part opens again if it comes from a detail that has another reason" {
  var file = file_with(["Daniel Reyes owns Reyes Marine. Mr Reyes left."])
  mark(edit file, 2, "Daniel Reyes", :source)
  expect count_open(file) == 2
  after_mr = open_places(file)[1]
  decide(edit file, [after_mr], :clear, [:source])
  mark(edit file, 2, "Reyes Marine", :commercial)
  expect open_places(file) == [after_mr]
  expect decide(edit file, [after_mr], :clear, [:source]) fails _
  withhold_all(edit file)
  expect redacted(file.document(2))
    == "Memo\n\n[source] owns [commercial]. Mr [source+commercial] left."
}

test "a part is forgotten with its detail's last mark, but not with its text" {
  var file = file_with(["Ask Dana Reyes.", "Ms Reyes left."])
  mark(edit file, 2, "Dana Reyes")
  var unmarked = copy file, shortened = copy file
  unmarked.remove_mark(place_of(file, 2, "Dana Reyes"), :personal)
  shortened.remove_document(2)
  expect [file, unmarked, shortened].map(count_open) == [1, 0, 1]
}

test "a part is found inside words only if it has five characters or more" {
  expect repeats_of("Dana Reyes", "bandana, dreyes, MsDana") == ["3: Dana", "3: reyes"]
  expect repeats_of("44-71 and 12345", "944719, 9123459, 4471") == ["3: 4471", "3: 12345"]
}

test "a part is listed inside a whole repeat that lacks one of its reasons" {
  var file = file_with(["Daniel Reyes of Reyes Marine", "DANIEL REYES MARINE"])
  mark(edit file, 2, "Daniel Reyes", :source)
  mark(edit file, 2, "Reyes Marine", :commercial)
  expect open_texts(file) == ["3: DANIEL REYES", "3: REYES MARINE", "3: REYES"]
}

test "a part that's also a whole detail is listed once, as that detail, with both reasons" {
  var file = file_with(["Pat Reyes", "Pat", "patrol, PAT REYES"])
  mark(edit file, 2, "Pat Reyes", :source)
  mark(edit file, 3, "Pat")
  expect open_texts(file) == ["4: PAT REYES", "4: pat", "4: PAT"]
  expect in_file(file)[1].sought.reasons == [:personal, :source]
}

test "each spelling of a detail gives its parts, with all of that detail's reasons" {
  var file = file_with(["DanaReyes or Dana Reyes", "Ms Reyes"])
  mark(edit file, 2, "DanaReyes", :source)
  expect count_open(file) == 1
  mark(edit file, 2, "Dana Reyes")
  withhold_all(edit file)
  expect redacted(file.document(3)) == "Memo\n\nMs [personal+source]"
}

test "a long group of a number's digits is listed, and blocks a release" {
  var file = file_with([
    "Phone 202-555-0142, number 123-45-6789, born 03/14/1982.",
    "Call 555-0142. It ends 6789. Born in 1982, in room 202.",
  ])
  for number in ["202-555-0142", "123-45-6789", "03/14/1982"] { mark(edit file, 2, number) }
  expect open_texts(file) == ["3: 0142", "3: 6789", "3: 1982"] and count_open(file) == 3
  _ = file.add_document(memo("Or 202 555 0142."))
  expect open_texts(file) == ["4: 202 555 0142", "3: 0142", "3: 6789", "3: 1982"]
}

// None of these is inside another.
table Piece | text: Str | is_number: Bool {
  area      | "202"     | true
  line      | "0142"    | true
  account   | "98765"   | true
  arabic    | "٤٤٧١"    | true
  given     | "dana"    | false
  family    | "Reyes"   | false
  host      | "mail"    | false
}

fn has_spacing(gap: Gap) -> Bool { gap is not :hyphen | :stop | :at_sign | :plus | :slashes }

type Pieces = List<(Gap, Piece)> where it.size <= 8

test "each piece that could give a passage away is listed, however the pieces are joined" (
  first: Piece,
  drawn: Pieces,
  is_spaced: Bool,
  edge: Gap,
) {
  rest = drawn.filter(((gap, _)) => is_spaced or not has_spacing(gap))
  var passage = Text(first.text), pieces: List<Piece> = [first], runs = 1
  for (gap, piece) in rest {
    are_digits = piece.is_number and pieces[pieces.size - 1].is_number
    if not (are_digits and gap is :hyphen | :stop | :at_sign) { runs += 1 }
    passage.add("{gap.text}{piece.text}")
    pieces.push(piece)
  }

  // Spacing at either end doesn't count, but the space after a comma at the start is inside.
  is_spaced_inside = edge is :comma | :sentence_end or rest.any(((gap, _)) => has_spacing(gap))
  is_short = runs <= 4 or not is_spaced_inside
  for piece in Piece.all {
    is_telling = if piece.is_number { piece is not :area } else { is_short or piece is :family }
    is_whole = pieces == [piece] and edge is not :plus
    expect repeats_of("{edge.text}{passage}{edge.text}", "See {piece.text} here.")
      == if is_whole or (is_telling and pieces.has(piece)) { ["3: {piece.text}"] } else { [] }
  }
}

// ## However it's edited

table Word | text: Str {
  name     | "Jo Wu"
  shouted  | "JO\nWU"
  squeezed | "jowu"
  first    | "Jo "
  last     | " Wu"
  filler   | " went home"
  titled   | " Mr Reyes"
  run_on   | " dreyes homes"
  stop     | ".\n\n"
}

fn sentence(words: [Word]) -> Text { words.map(it => it.text).join("") }

test "however a file is edited, withholding every repeat leaves no trace of the detail" (
  first: List<Word>,
  second: List<Word>,
  edits: List<(Bool, List<Word>)>,
) {
  var file = file_with(["Jo Wu{sentence(first)}", sentence(second)])
  mark(edit file, 2, "Jo Wu")
  for (is_first, words) in edits {
    unedited = copy file
    file.retype_document(if is_first { 2 } else { 3 }, memo(sentence(words))) catch Uncovered(_) {
      expect file == unedited
    }
  }

  decide(edit file, open_places(file), :withhold, Reason.all)
  for id in [2, 3] {
    expect not squeezed(redacted(file.document(id))).contains("jowu")
  }

  // Those marks may be new details, or have new parts, which have repeats of their own.
  while count_open(file) > 0 { decide(edit file, open_places(file), :withhold, Reason.all) }
}

// ## Against a plain search

// A word of a document, which may begin a mark on itself and up to two more.
data Typed { word: Word, marked: Int, is_source: Bool } where 0 <= marked <= 3

type Memo = List<Typed> where it.size <= 6

fn marked_file(memos: [Memo]) -> CaseFile {
  var file = file_with([])
  for typed in memos {
    words = typed.map(it => it.word)
    document_id = file.add_document(memo(sentence(words)))
    for i, one in typed {
      if one.marked == 0 { continue }
      start = memo(sentence(words[..i])).as_text().size
      end = start + sentence(words[i..min(words.size, i + one.marked)]).size
      place = Place { document_id, version: 1, span: Span { start, end } }
      file.add_mark(place, if one.is_source { :source } else { :personal })
    }
  }

  file
}

fn squeezed(text: Str) -> Text {
  text.lower_ascii().replace(" ", "").replace("\n", "").replace(".", "")
}

// Whether there's a letter on each side of the position. A capital after a small one starts a word.
fn runs_on(text: Str, position: Size) -> Bool {
  (before, after) = (" {text}"[position], "{text} "[position])
  (before is 'a'..='z' | 'A'..='Z' and after is 'a'..='z')
    or (before is 'A'..='Z' and after is 'A'..='Z')
}

fn plain_parts(passage: Str) -> List<Text> {
  runs = passage.replace(".", " ").words().map(it => Text(it))
  runs
    .filter(it => (it != it.lower_ascii() or runs.size <= 4) and it != "Mr")
    .map(it => squeezed(it))
}

// Tries every stretch of the document, to see whether it shows the wanted letters.
fn plain_places(wanted: Str, is_short: Bool, searched: Document) -> List<Place> {
  text = searched.text
  hidden = redaction.hidden_stretches(text, searched.marks)
  var found = List<Place>()
  for start in 0..text.size {
    for end in start + 1..=text.size {
      typed = text[start..end]
      if typed != typed.trim_chars(ascii_set(" \n.")) or squeezed(typed) != wanted { continue }
      if is_short and (runs_on(text, start) or runs_on(text, end)) { continue }
      if hidden.any(it => it.start <= start and end <= it.end) { continue }
      found.push(Place { document_id: searched.id, version: 1, span: Span { start, end } })
    }
  }

  found
}

// Each repeat of a whole detail or of a part, with its reasons.
fn plain_repeats(file: CaseFile) -> Map<Place, List<Reason>> {
  phrases = file.documents.flat_map(it => it.marked_phrases())
  var wholes = Map<Place, List<Reason>>(), found = Map<Place, List<Reason>>()
  for wanted in phrases.map(it => squeezed(it.text)) {
    for place in file.documents.flat_map(it => plain_places(wanted, wanted.size <= 2, it)) {
      wholes[place] = plain_reasons(wanted, phrases)
      found[place] = plain_reasons(wanted, phrases)
    }
  }

  for wanted in phrases.flat_map(it => plain_parts(it.text)) {
    why = plain_reasons(wanted, phrases)
    for place in file.documents.flat_map(it => plain_places(wanted, wanted.size < 5, it)) {
      is_covered = wholes.any((outer, given) => {
        outer.document_id == place.document_id
          and outer.span.contains(place.span)
          and why.all(it => given.has(it))
      })

      if not is_covered { found[place] = why }
    }
  }

  found
}

fn plain_reasons(wanted: Str, phrases: [Phrase]) -> List<Reason> {
  sources = phrases.filter(it => squeezed(it.text) == wanted or plain_parts(it.text).has(wanted))
  Reason.all.filter(reason => phrases.any(phrase => {
    phrase.reason == reason and sources.any(it => squeezed(it.text) == squeezed(phrase.text))
  }))
}

test "the open repeats are those that a plain search finds, less the ones that were cleared" (
  first: Memo,
  second: Memo,
  are_cleared: List<Bool>,
) {
  var file = marked_file([first, second])
  var expected = Set.of(plain_repeats(file).keys())
  expect deciding.reasons_by_place(file, Reason.all, are_cleared: false) == plain_repeats(file)
  expect Set.of(open_places(file)) == expected
  for i, place in expected.keys() {
    if are_cleared.get(i) == true {
      decide(edit file, [place], :clear, Reason.all)
      _ = expected.swap_remove(place)
    }
  }

  expect Set.of(open_places(file)) == expected and count_open(file) == expected.size
  for i, count in repeat_counts.by_document(file) {
    here = all_repeats(file).filter(it => it.place.document_id == file.documents[i].id)
    expect in_document(file, file.documents[i]) == here
    expect (count.open + count.cleared, count.cleared)
      == (here.size, here.count(it => it.is_cleared))
  }
}
