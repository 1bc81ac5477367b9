// A supervisor's review of the repeats in a file.
import calls { Seen }
import server/backend { Tx, User }
import ../share/reasons { Reason }
import ./access
import ./case_file { CaseFile, Place }
import ./context
import ./deciding { Decision }
import ./ignoring { Grounds }
import ./matching
import ./quoting { quote }
import ./repeat_limit
import ./repeats { Listing }
import ./saving
import ./scanning { Repeat }
import ./state { State }

// A repeat with the words on either side of it. `position` is its document's place in the file.
pub data Excerpt {
  place: Place,
  position: Int,
  document_title: Text,
  before: Text,
  text: Text,
  after: Text,
  is_inside_word: Bool,
  is_cleared: Bool,
}

// The repeats of one withheld detail, or of one part.
pub data Group {
  detail: Text,
  reasons: List<Reason>,
  origin: Origin?,  // Only a part has one.
  total: Int,       // This also counts those that there wasn't room to list.
  excerpts: List<Excerpt>,
}

// The details that a part comes from, each in quotes, and shortened if it's long.
pub data Origin { names: List<Text>, grounds: Grounds }

pub data IgnoredPart { key text: Text, origin: Origin }

pub data RepeatList {
  groups: List<Group> = [],
  listed: Int = 0,
  total: Int = 0,
  ignored: List<IgnoredPart>,
}

const max_listed = 200
const context_size = 110

// Lists the open repeats, or else the cleared ones.
export query list(user: User, db: State, file_id: Text, are_cleared: Bool) -> RepeatList {
  file = access.file(db, user, file_id)
  listings = repeats.in_file(file)
  names = names_by_id(listings)
  ignored = ignoring.ignored_parts(file)
    .map(part => IgnoredPart { text: part.text, origin: Origin(part.grounds, names) })
  var found = RepeatList { ignored }
  for listing in listings {
    asked_for =
      listing.repeats.filter(it => it.is_cleared == are_cleared).sorted_by(it => it.is_inside_word)
    excerpts =
      asked_for[..min(asked_for.size, max_listed - found.listed)].map(it => Excerpt(file, it))
    found.total += asked_for.size
    found.listed += excerpts.size
    if excerpts.is_empty() { continue }
    found.groups.push(Group {
      detail: listing.sought.text,
      reasons: listing.sought.reasons,
      origin: Grounds.of(listing.sought).map(grounds => Origin(grounds, names)),
      total: asked_for.size,
      excerpts,
    })
  }

  found
}

fn names_by_id(listings: [Listing]) -> Map<Text, Text> {
  var names = Map<Text, Text>()
  for listing in listings {
    if listing.sought.kind is :detail(id) { names[id] = quote(listing.sought.text) }
  }

  names
}

fn Origin.new(grounds: Grounds, names: Map<Text, Text>) -> Origin {
  Origin { names: grounds.details.map(id => names[id]), grounds }
}

fn Excerpt.new(file: CaseFile, repeat: Repeat) -> Excerpt {
  position = file.locate(repeat.place)
  source = file.documents[position]
  span = repeat.place.span
  Excerpt {
    place: repeat.place,
    position,
    document_title: source.title(),
    before: context.lead_in(source.text[..span.start], context_size),
    text: span.read(source.text),
    after: context.lead_out(source.text[span.end..], context_size),
    is_inside_word: repeat.is_inside_word,
    is_cleared: repeat.is_cleared,
  }
}

// This takes each place, and its detail's reasons, so it never decides what the supervisor wasn't
// shown.
export mutation decide(
  user: User,
  edit db: State,
  edit tx: Tx,
  file_id: Text,
  places: List<Place>,
  decision: Decision,
  shown: Seen<List<Reason>>,
) {
  access.check_is_supervisor(tx, "decide on a repeat")
  var file = access.file_to_change(db, user, file_id)
  if places.is_empty() { return }
  deciding.decide(edit file, places, decision, shown.value)

  // Withholding "Weis" in "Weiß" marks a new detail, which has repeats of its own.
  if decision is :withhold { repeat_limit.check(access.file(db, user, file_id), file) }
  action = "{past_tense(decision)} {describe(file, places)}"
  saving.save(edit db, tx, file_id, file, action)
}

table past_tense(decision: Decision) -> Str {
  :withhold => "withheld"
  :clear    => "cleared"
  :reopen   => "reopened"
}

fn describe(file: CaseFile, places: [Place]) -> Text {
  var quotes = Map<Text, Text>()
  for place in places {
    text = file.text_at(place)
    _ = quotes.get_or_insert(matching.key_of(text, :repeats), quote(text))
  }

  "{places.size.with_noun("repeat", "repeats")} of {quotes.values().join(", ")}"
}

// ## Ignoring a part

export mutation ignore(
  user: User,
  edit db: State,
  edit tx: Tx,
  file_id: Text,
  typed: Text,
  shown: Seen<Grounds>,
) {
  // What's saved ignores nothing new but this part, on grounds that the supervisor was shown.
  claim if succeeds {
    ignoring.ignores_only(
      matching.key_of(typed, :repeats),
      shown.value,
      access.file(old db, user, file_id),
      access.file(db, user, file_id),
    )
  }

  access.check_is_supervisor(tx, "ignore a part")
  var file = access.file_to_change(db, user, file_id)
  listed = ignoring.ignore(edit file, typed, shown.value)
  spec unsaved = file
  saving.save(edit db, tx, file_id, file, "ignored the part {quote(listed)}")
  prove ignoring.ignores_nothing_new(unsaved.ignored, access.file(db, user, file_id).ignored)
}

export mutation look_again(user: User, edit db: State, edit tx: Tx, file_id: Text, typed: Text) {
  access.check_is_supervisor(tx, "have a part looked for again")
  var file = access.file_to_change(db, user, file_id)
  listed = ignoring.look_again(edit file, typed)
  repeat_limit.check(access.file(db, user, file_id), file)
  saving.save(edit db, tx, file_id, file, "had the part {quote(listed)} looked for again")
}
