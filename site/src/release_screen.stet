// A released file, as visitors read it.
import browser
import icons { Icon }
import locale
import ../../src/public_text { Paragraph }
import ../../src/reading_room { ShownRelease }
import ../../src/search { Query }
import ./layout { Layout }
import ./public_views { as_plain_text, CopyReader, Pieces }

view ReleaseScreen(number: Int, q: Query = "") at "/releases/{number}" in Layout {
  live release = await Server.reading_room.one(number, q)
  live title = @release.contents.documents[0].title

  // If the release is withdrawn, it goes from the screens that have it open too.
  task live { await Server.follow_changes() }

  <title>{as_plain_text(@title)}</title>
  <main class="flow">
    <header>
      <hgroup>
        <h1><Pieces pieces={@title}/></h1>
        <p>"Release {number} · {locale.date_time(@release.at)}"</p>
      </hgroup>
      <div class="row screen-only">
        <button class="ghost" on.click={download(@release)}>
          <Icon name={icons.download}/>"Download"
        </button>
        <button class="ghost" on.click={Window.print()}><Icon name={icons.printer}/>"Print"</button>
      </div>
    </header>
    if not q.is_blank() {
      <div class="notice">
        <p>"{@release.hits.with_noun("match", "matches")} in this file for " <b>{q}</b></p>
        <a href="/?q={q}">"Back to the results"</a>
      </div>
    }
    <CopyReader contents={@release.contents} has_links/>
  </main>
}

fn download(release: ShownRelease) {
  texts = release.contents.documents.map(it => {
    "{as_plain_text(it.title)}\n\n{it.body.map(with_number).join("")}\n"
  })

  Files.download(File([texts.join("\n* * *\n\n")], "release-{release.number}.txt"))
}

fn with_number(paragraph: Paragraph) -> Text {
  text = as_plain_text(paragraph.pieces)
  if paragraph.number is some(number) { "¶{number} {text}" } else { text }
}
