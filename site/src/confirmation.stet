// Shows what a save would do to a document's marks, for the officer to confirm.
import ../../share/reasons
import ../../src/proposal { Proposal, Segment }

// Draw this inside the form, since its button sends that again with `is_confirmed`. Give it the
// outcome as its key, so that a new result is read from the top.
pub view Confirmation(proposal: Proposal, is_again: Bool, on.decline) {
  <section class="card stack" aria-label="Check this save">
    <hgroup>
      <h2 tabindex="-1" autofocus>"Check this before it's saved"</h2>
      <p>
        "When a marked line changes, a mark can end up on the wrong words. Check that everything that should be withheld still is."
      </p>
    </hgroup>
    if is_again {
      <p class="alert warning" role="alert">
        "Someone has changed this document or its marks, so nothing was saved. This is the new result."
      </p>
    }
    if not proposal.changed_lines.is_empty() {
      <h3>"The marked lines that change, as they were"</h3>
      for i, line in proposal.changed_lines key i {
        <p class="typed was" translate="no"><Segments segments={line}/></p>
      }
    }
    <h3>"The document as it would be"</h3>
    <p class="typed would-be" translate="no"><Segments segments={proposal.result}/></p>
    <div class="row">
      <button class="primary" name="is_confirmed" value="true">"Confirm and save"</button>
      <button type="button" on.click={on.decline()}>"Keep editing"</button>
    </div>
  </section>
}

view Segments(segments: [Segment]) {
  for i, segment in segments key i {
    if segment.reasons.is_empty() {
      "{segment.text}"
    } else {
      <span class="run-withheld">{segment.text}</span>
      <small class="badge">
        <span class="sr-only">" Withheld: "</span>{reasons.labels(segment.reasons)}
      </small>
    }
  }
}
