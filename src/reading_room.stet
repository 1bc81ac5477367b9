// What visitors can ask for. It's all worked out from the releases, which have no withheld text.
import server/backend { User }
import server/private_rows
import ./access
import ./public_text { PublicCopy, PublicDocument }
import ./state { Release, State }

const page_size = 20

pub data ListedRelease { key number: Int, at: Moment, cover: PublicDocument, documents: Int }

pub data Shelf { releases: List<ListedRelease>, total: Int, has_more: Bool }

export query list(_user: User?, db: State, page: Int) -> Shelf by anyone {
  claim never uses private_rows.read_as

  all = access.map_releases(db, release => release.number)
  (numbers, has_more) = page_of(all, page)
  releases = numbers.map(number => {
    Release { at, documents, .. } = access.release(db, number)
    ListedRelease { number, at, cover: PublicDocument(documents[0]), documents: documents.size - 1 }
  })

  Shelf { releases, total: all.size, has_more }
}

// Gives the items on a page, and whether any come after them. The store's cursors won't do here,
// since they'd show visitors the office's ids.
fn page_of<T: Copy + Owned>(items: [T], page: Int) -> (List<T>, Bool) {
  if page < 1 or page > items.size.ceil_div(page_size) { return ([], false) }
  end = min(items.size, page * page_size)
  (items[(page - 1) * page_size..end], end < items.size)
}

pub data ShownRelease { number: Int, at: Moment, contents: PublicCopy }

export query one(_user: User?, db: State, number: Int) -> ShownRelease by anyone {
  claim never uses private_rows.read_as

  release = access.release(db, number)
  ShownRelease { number, at: release.at, contents: PublicCopy(release.documents) }
}
