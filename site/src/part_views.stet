// What the Repeats screen says about the parts of a detail.
import calls
import icons { Icon }
import ../../share/common_words
import ../../share/reasons
import ../../src/ignoring { Grounds }
import ../../src/review { IgnoredPart, Origin }

pub view PartOf(origin: Origin) {
  <p class="part-of muted">"Part of {origin.names.join(", ")}"</p>
}

pub view IgnoreButton(file_id: Text, text: Text, grounds: Grounds) {
  live weighed = calls.deciding_on(grounds)

  <button class="small" on.click={await Server.review.ignore(file_id, text, @weighed.seen)}>
    "Ignore in this file"
  </button>
}

pub view IgnoredParts(file_id: Text, ignored: List<IgnoredPart>, may_decide: Bool) {
  if ignored.is_empty() { return }
  <section class="card ignored" aria-label="Ignored parts">
    <hgroup>
      <h2>"Ignored parts"</h2>
      <p>
        "These aren't looked for anywhere in this file, until they come from another detail or gain a reason."
      </p>
    </hgroup>
    <ul class="list" tabindex="-1">
      for one in ignored {
        <li>
          <div>
            <b>{one.text}</b>
            <small>{reasons.labels(one.origin.grounds.reasons)}</small>
            <PartOf origin={one.origin}/>
          </div>
          if may_decide {
            <button on.click={await Server.review.look_again(file_id, one.text)}>
              <Icon name={icons.undo_2}/>"Look for it again"
            </button>
          }
        </li>
      }
    </ul>
  </section>
}

pub view AboutParts() {
  <details>
    <summary>"Which words are looked for as parts?"</summary>
    <div class="stack">
      <p>
        "A withheld passage's numbers of four or more digits are looked for by themselves, and so is each group of four or more digits in them, and each of its words that has a capital. If it has at most four words and numbers, or no spacing, its other words are too. A single letter is never a part, and nor is any of these words, even if it's someone's name."
      </p>
      <dl>
        for list in common_words.lists {
          <dt>{list.kind}</dt>
          <dd>{list.words.words().list().join(", ")}</dd>
        }
      </dl>
    </div>
  </details>
}
