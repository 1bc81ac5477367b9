// What the Repeats screen says about the parts of a detail.
import ../../share/common_words
import ../../src/review { Origin }

pub view PartOf(origin: Origin) {
  <p class="part-of muted">"Part of {origin.names.join(", ")}"</p>
}

pub view AboutParts() {
  <details>
    <summary>"Which words are looked for as parts?"</summary>
    <div class="stack">
      <p>
        "A withheld passage's numbers of four or more digits are looked for by themselves, and so are its words that have a capital. If it has at most four words and numbers, its other words are too. A single letter is never a part, and nor is any of these words, even if it's someone's name."
      </p>
      <dl>
        for list in common_words.lists {
          <dt>{list.kind}</dt>
          <dd>{list.words.words().list().join(", ")}</dd>
        }
      </dl>
    </div>
  </details>
}
