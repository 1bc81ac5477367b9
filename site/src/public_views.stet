// Draws a public copy, for visitors and for the office's preview.
import icons { Icon }
import ../../share/reasons
import ../../src/public_text { Paragraph, Piece, PublicCopy }

pub view Pieces(pieces: [Piece]) {
  for i, piece in pieces key i {
    match piece {
      :text(text) => "{text}"
      :hit(text) => <mark>{text}</mark>
      :withheld(why) => <span class="withheld">
        <span class="sr-only">"Withheld: "</span>{reasons.labels(why)}
      </span>
    }
  }
}

pub fn as_plain_text(pieces: [Piece]) -> Text {
  texts = pieces.map(piece => match piece {
    :text(text) | :hit(text) => Text(text)
    :withheld(why) => "[Withheld: {reasons.labels(why)}]"
  })

  texts.join("")
}

// Only a release's numbers are links, since nobody should cite an address in the office.
pub view CopyReader(contents: PublicCopy, has_links: Bool = false) {
  <div class="with-contents">
    <nav class="contents-list" aria-label="Contents">
      for position, shown in contents.documents key position {
        <a href="#document-{position}">
          <span>
            if position == 0 {
              "Cover sheet"
            } else {
              "{position}. " <Pieces pieces={shown.title}/>
            }
          </span>
        </a>
      }
    </nav>
    <div class="with-aside">
      <div class="stack">
        for position, shown in contents.documents key position {
          <article
            id="document-{position}"
            class="paper typed"
            data-label={if position == 0 { "Cover sheet" } else { "Document {position}" }}
          >
            <h2><Pieces pieces={shown.title}/></h2>
            <Paragraphs position={position} body={shown.body} has_links={has_links}/>
          </article>
        }
      </div>
      <Tallies contents={contents}/>
    </div>
  </div>
}

// A browser would add a blank line after each `<p>` in text that's copied.
view Paragraphs(position: Int, body: [Paragraph], has_links: Bool) {
  for paragraph in body key paragraph.number else 0 {
    <div class="paragraph" role="paragraph" id={paragraph.number.map(it => anchor(position, it))}>
      match paragraph.number {
        some(number) if has_links => <a class="paragraph-number" href="#{anchor(position, number)}">
          "¶{number}"
        </a>
        some(number) => <span class="paragraph-number">"¶{number}"</span>
        none => ""
      }
      <Pieces pieces={paragraph.pieces}/>
    </div>
  }
}

// People cite these addresses, so they mustn't change.
pub fn anchor(position: Int, paragraph: Int) -> HtmlName {
  "document-{position}-paragraph-{paragraph}"
}

view Tallies(contents: PublicCopy) {
  <aside class="stack tallies" aria-label="What's withheld">
    <h3><Icon name={icons.eye_off}/>"What's withheld"</h3>
    if contents.tallies.is_empty() { <p class="muted">"Nothing. This file is shown in full."</p> }
    for tally in contents.tallies {
      <div>
        <p class="tally">
          <b>{tally.reason.label}</b> " · {tally.stretches.with_noun("place", "places")}"
        </p>
        <p class="muted">{tally.reason.meaning}</p>
      </div>
    }
  </aside>
}
