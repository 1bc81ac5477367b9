// What visitors can ask for. It's all worked out from the releases, which have no withheld text.
import server/backend { User }
import server/private_rows { Private }
import ./access
import ./case_file { CaseFile }
import ./public_text { Piece, PublicCopy, PublicDocument }
import ./search { Query, Term }
import ./state { Entry, Release, State }

const page_size = 20

pub data ListedRelease { key number: Int, at: Moment, cover: PublicDocument, documents: Int }

pub data Shelf { releases: List<ListedRelease>, total: Int, has_more: Bool }

export query list(_user: User?, db: State, page: Int) -> Shelf by anyone {
  claim never uses private_rows.read_as

  all = access.map_releases(db, release => release.number)
  (numbers, has_more) = page_of(all, page)
  releases = numbers.map(number => {
    Release { at, documents, .. } = access.release(db, number)
    ListedRelease { number, at, cover: PublicDocument(documents[0]), documents: documents.size - 1 }
  })

  Shelf { releases, total: all.size, has_more }
}

// Gives the items on a page, and whether any come after them. The store's cursors won't do here,
// since they'd show visitors the office's ids.
fn page_of<T: Copy + Owned>(items: [T], page: Int) -> (List<T>, Bool) {
  if page < 1 or page > items.size.ceil_div(page_size) { return ([], false) }
  end = min(items.size, page * page_size)
  (items[(page - 1) * page_size..end], end < items.size)
}

pub data ShownRelease { number: Int, at: Moment, contents: PublicCopy, hits: Int }

// Gives a release, with whatever matches `query` highlighted.
export query one(_user: User?, db: State, number: Int, query: Query) -> ShownRelease by anyone {
  claim never uses private_rows.read_as

  (release, terms) = (access.release(db, number), search.terms_of(query))
  found = release.documents.map(it => search.highlight(PublicDocument(it), terms))
  contents = PublicCopy(found.map(it => it.shown))
  ShownRelease { number, at: release.at, contents, hits: found.sum(it => it.hits) }
}

// A document that matches a search. `position` is its place in the release.
pub data Match {
  number: Int,
  position: Int,
  paragraph: Int?,  // none if only the title matches
  file_title: List<Piece>,
  title: List<Piece>,
  snippet: List<Piece>,
  hits: Int,
}

pub data Results { matches: List<Match>, total: Int, has_more: Bool }

// The documents with the most hits come first.
export query find(_user: User?, db: State, query: Query, page: Int) -> Results by anyone {
  claim never uses private_rows.read_as

  terms = search.terms_of(query)
  if terms.is_empty() { return Results { matches: [], total: 0, has_more: false } }
  all = access.map_releases(db, release => matches_in(release, terms)).flat_map(it => it)
  (matches, has_more) = page_of(all.sorted_by(it => -it.hits), page)
  Results { matches, total: all.size, has_more }
}

fn matches_in(release: Release, terms: [Term]) -> List<Match> {
  var matches = List<Match>()
  for position, visible in release.documents {
    found = search.highlight(PublicDocument(visible), terms)
    if not found.has_every_term { continue }
    matches.push(Match {
      number: release.number,
      position,
      paragraph: search.first_paragraph_hit(found.shown.body),
      file_title: PublicDocument(release.documents[0]).title,
      title: found.shown.title,
      snippet: search.snippet(found.shown.body),
      hits: found.hits,
    })
  }

  matches
}

// ## What must never happen

// Nothing calls this. It proves that a visitor gets the same replies, and the same refusals,
// whatever the office does to one of its own files or to a line of history. That includes adding or
// removing one.
pub fn replies_ignore_the_office(
  edit db: State,
  number: Int,
  query: Query,
  page: Int,
  file_id: Str,
  revision: Int,
  other_file: Private<CaseFile>?,
  other_entry: Private<Entry>?,
) -> ProofOnly<Bool> fails nothing {
  claim result

  before = (
    outcome(() => list(none, db, page)),
    outcome(() => one(none, db, number, query)),
    outcome(() => find(none, db, query, page)),
  )

  if other_file is some(file) { db.files.put(file_id, file) } else { db.files.remove(file_id) }
  if other_entry is some(entry) {
    db.history.put((file_id, revision), entry)
  } else {
    db.history.remove((file_id, revision))
  }

  after = (
    outcome(() => list(none, db, page)),
    outcome(() => one(none, db, number, query)),
    outcome(() => find(none, db, query, page)),
  )

  proof_only(identical(before, after))
}

type Outcome<T, E> = replied(T) | refused(E)

fn outcome<T, E>(ask: fn() -> T fails E) -> Outcome<T, E> {
  :replied(ask() catch refusal { return :refused(refusal) })
}
