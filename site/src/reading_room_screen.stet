// The first screen, where anyone can see what has been released.
import icons { Icon }
import locale
import ../../src/reading_room { Shelf }
import ./layout { Layout }
import ./public_views { Pieces }

view ReadingRoom(page: Int = 1) at "/" in Layout {
  live shelf = await Server.reading_room.list(page)

  <title>"Reading room · Records Office"</title>
  <main class="flow">
    <div class="stack reading-width room">
      <hgroup class="welcome">
        <h1>"The reading room"</h1>
        <p>
          "Read the files that this office has released. Wherever something has been withheld, you're told why."
        </p>
      </hgroup>
      <Releases shelf={@shelf}/>
      <PageLinks page={page} has_more={@shelf.has_more}/>
    </div>
  </main>
}

view Releases(shelf: Shelf) {
  if shelf.total == 0 {
    <div class="empty"><Icon name={icons.library}/><p>"Nothing has been released yet."</p></div>
    return
  }
  <h2>{shelf.total.with_noun("released file", "released files")}</h2>
  for release in shelf.releases {
    <article class="card">
      <h3><a href="/releases/{release.number}"><Pieces pieces={release.cover.title}/></a></h3>
      <p class="summary"><Pieces pieces={release.cover.body}/></p>
      <small>
        "Release {release.number} · {locale.date_time(release.at)} · {release.documents.with_noun("document", "documents")}"
      </small>
    </article>
  }
}

view PageLinks(page: Int, has_more: Bool) {
  <div class="row">
    if page > 1 { <a href="/?page={page - 1}">"Previous page"</a> }
    if has_more { <a class="end" href="/?page={page + 1}">"Next page"</a> }
  </div>
}
