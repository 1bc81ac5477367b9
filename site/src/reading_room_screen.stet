// The first screen, where anyone can browse and search what has been released.
import icons { Icon }
import locale
import router
import ../../src/reading_room { Match, Results, Shelf }
import ../../src/search { Query }
import ./layout { Layout }
import ./public_views { anchor, Pieces }

view ReadingRoom(q: Query = "", page: Int = 1) at "/" in Layout {
  live shelf = await Server.reading_room.list(page)
  live results = await Server.reading_room.find(q, page)

  <title>"Reading room · Records Office"</title>
  <main class="flow">
    <div class="stack reading-width room">
      <hgroup class="welcome">
        <h1>"The reading room"</h1>
        <p>
          "Read the files that this office has released. Wherever something has been withheld, you're told why."
        </p>
      </hgroup>
      <SearchForm key={q} query={q}/>
      if q.is_blank() {
        <Releases shelf={@shelf}/>
        <PageLinks query={q} page={page} has_more={@shelf.has_more}/>
      } else {
        <Matches query={q} results={@results}/>
        <PageLinks query={q} page={page} has_more={@results.has_more}/>
      }
    </div>
  </main>
}

fn search_for(query: Query) { router.push("/?q={query}") }

view SearchForm(query: Str) {
  <form role="search" on.submit={search_for(form)}>
    <div class="search-line">
      <input
        type="search"
        name="query"
        value={query}
        aria-label="Search the releases"
        placeholder="Search every released document"
      />
      <button class="primary">"Search"</button>
    </div>
    <small class="muted">
      "Put a phrase in “quotes” to match it exactly. Withheld text is never searched."
    </small>
  </form>
}

view Matches(query: Str, results: Results) {
  if results.total == 0 {
    <div class="empty">
      <Icon name={icons.search_x}/><p>"No released document shows all of those words."</p>
    </div>
    return
  }
  <h2>{results.total.with_noun("document matches", "documents match")}</h2>
  for found in results.matches key (found.number, found.position) {
    <article class="card">
      <h3>
        <a href="/releases/{found.number}?q={query}#{destination(found)}">
          <Pieces pieces={found.title}/>
        </a>
      </h3>
      <p><Pieces pieces={found.snippet}/></p>
      <small>
        if found.paragraph is some(number) { "¶{number} · " }
        "{found.hits.with_noun("match", "matches")} · Release {found.number}: "
        <Pieces pieces={found.file_title}/>
      </small>
    </article>
  }
}

fn destination(found: Match) -> HtmlName {
  number = found.paragraph else return "document-{found.position}"
  anchor(found.position, number)
}

view Releases(shelf: Shelf) {
  if shelf.total == 0 {
    <div class="empty"><Icon name={icons.library}/><p>"Nothing has been released yet."</p></div>
    return
  }
  <h2>{shelf.total.with_noun("released file", "released files")}</h2>
  for release in shelf.releases {
    <article class="card">
      <h3><a href="/releases/{release.number}"><Pieces pieces={release.cover.title}/></a></h3>
      <p class="summary"><Pieces pieces={release.cover.body}/></p>
      <small>
        "Release {release.number} · {locale.date_time(release.at)} · {release.documents.with_noun("document", "documents")}"
      </small>
    </article>
  }
}

view PageLinks(query: Str, page: Int, has_more: Bool) {
  <div class="row">
    if page > 1 { <a href="/?q={query}&page={page - 1}">"Previous page"</a> }
    if has_more {
      <a class="end" href="/?q={query}&page={page + 1}">"Next page"</a>
    }
  </div>
}
