// What visitors can ask for. It's all worked out from the releases, which have no withheld text.
import server/backend { User }
import server/private_rows { Private }
import ./access
import ./case_file { CaseFile }
import ./public_text { Piece, PublicCopy, PublicDocument }
import ./search { Query, Term }
import ./state { Release, State }

const page_size = 20

pub data ListedRelease { key number: Int, at: Moment, cover: PublicDocument, documents: Int }

pub data Shelf { releases: List<ListedRelease>, total: Int, has_more: Bool }

export query list(_user: User?, db: State, page: Int) -> Shelf by anyone {
  claim never uses private_rows.read_as

  all = access.map_releases(db, release => release.number)
  (numbers, has_more) = page_of(all, page)
  releases = numbers.map(number => {
    Release { at, documents, .. } = access.release(db, number)
    ListedRelease { number, at, cover: PublicDocument(documents[0]), documents: documents.size - 1 }
  })

  Shelf { releases, total: all.size, has_more }
}

// Gives the items on a page, and whether any come after them. The store's cursors won't do here,
// since they'd show visitors the office's ids.
fn page_of<T: Copy + Owned>(items: [T], page: Int) -> (List<T>, Bool) {
  if page < 1 or page > items.size.ceil_div(page_size) { return ([], false) }
  end = min(items.size, page * page_size)
  (items[(page - 1) * page_size..end], end < items.size)
}

pub data ShownRelease { number: Int, at: Moment, contents: PublicCopy, hits: Int }

// Gives a release, with whatever matches `query` highlighted.
export query one(_user: User?, db: State, number: Int, query: Query) -> ShownRelease by anyone {
  claim never uses private_rows.read_as

  (release, terms) = (access.release(db, number), search.terms_of(query))
  var contents = PublicCopy(release.documents)
  found = contents.documents.map(it => search.highlight(it, terms))
  contents.documents = found.map(it => it.shown)
  ShownRelease { number, at: release.at, contents, hits: found.sum(it => it.hits) }
}

// A document that matches a search. `position` is its place in the release.
pub data Match {
  number: Int,
  position: Int,
  file_title: List<Piece>,
  title: List<Piece>,
  snippet: List<Piece>,
  hits: Int,
}

pub data Results { matches: List<Match>, total: Int, has_more: Bool }

// The documents with the most hits come first.
export query find(_user: User?, db: State, query: Query, page: Int) -> Results by anyone {
  claim never uses private_rows.read_as

  terms = search.terms_of(query)
  if terms.is_empty() { return Results { matches: [], total: 0, has_more: false } }
  all = access.map_releases(db, release => matches_in(release, terms)).flat_map(it => it)
  (matches, has_more) = page_of(all.sorted_by(it => -it.hits), page)
  Results { matches, total: all.size, has_more }
}

fn matches_in(release: Release, terms: [Term]) -> List<Match> {
  var matches = List<Match>()
  for position, passages in release.documents {
    found = search.highlight(PublicDocument(passages), terms)
    if not found.has_every_term { continue }
    matches.push(Match {
      number: release.number,
      position,
      file_title: PublicDocument(release.documents[0]).title,
      title: found.shown.title,
      snippet: search.snippet(found.shown.body),
      hits: found.hits,
    })
  }

  matches
}

// Nothing calls this. It proves that a visitor's search gives the same results whatever the
// office's own copy of a file says.
pub fn search_ignores_files(
  edit db: State,
  query: Query,
  page: Int,
  file_id: Str,
  other_file: Private<CaseFile>,
) -> Bool {
  claim result

  before = find(none, db, query, page) catch _ { return false }
  db.files.put(file_id, other_file)
  after = find(none, db, query, page) catch _ { return false }
  before == after
}
