// Typing a new document, and editing one.
import calls { Edit }
import editing { Draft }
import router
import ../../src/document { Wording }
import ../../src/documents
import ../../src/proposal { Proposal }
import ./confirmation { Confirmation }
import ./file_layout { FileLayout }
import ./layout { Field }

view NewDocument(file_id: Text) at "/files/{file_id}/documents/new" in FileLayout {
  var draft = Draft<Wording>.blank()

  <form
    class="reading-width"
    edits={edit @draft}
    key={file_id}
    on.submit={
      id = await Server.documents.add(file_id, form)
      router.push("/files/{file_id}/documents/{id}")
    }
  >
    <h2>"Add a document"</h2>
    <WordingFields draft={edit @draft}/>
    <footer>
      <button class="primary">"Add to the file"</button>
      <button type="button" on.click={router.push("/files/{file_id}")}>"Cancel"</button>
    </footer>
  </form>
}

// A save that has to be confirmed. It `is_again` if someone has changed the result since it was
// shown.
data Waiting { proposal: Proposal, is_again: Bool }

view EditDocument(file_id: Text, id: Int) at "/files/{file_id}/documents/{id}/edit" in FileLayout {
  live saved = await Server.documents.wording(file_id, id)
  var draft = Draft.of(@saved)

  var waiting: Waiting? = none

  fn close() { router.push("/files/{file_id}/documents/{id}") }

  fn save(change: Edit<Wording>, is_confirmed: Bool = false) {
    confirmed = if is_confirmed { @waiting?.proposal.outcome } else { none }
    await Server.documents.retype(file_id, id, confirmed, change) catch e {
      if e.code == "unconfirmed" {
        await ask(is_again: is_confirmed)
        return
      }

      // After a colleague's edit, the task below shows the new result.
      if e.code != "changed_elsewhere" { @waiting = none }
      fail e
    }

    close()
  }

  fn ask(is_again: Bool) {
    typed = @draft.value() else return
    proposal = await Server.documents.propose(file_id, id, typed) catch e {
      @waiting = none
      fail e
    }

    @waiting = Waiting { proposal, is_again }
  }

  // The form stops the next press after a colleague's edit, and asks whose text to keep.
  task follow_other_edits {
    restart on @saved, @draft

    if @waiting is not none { await ask(is_again: true) }
  }

  <form class="reading-width" edits={edit @draft} key={id} on.submit={await save(form)}>
    <hgroup>
      <h2>"Edit the text"</h2>
      <p>
        "Marks stay with their words. Repeats that were cleared in this document will have to be cleared again."
      </p>
    </hgroup>
    <div class="stack" on.input={@waiting = none}><WordingFields draft={edit @draft}/></div>
    <footer>
      <button class.primary={@waiting is none}>"Save"</button>
      <button type="button" on.click={close()}>"Cancel"</button>
    </footer>
    if @waiting is some(waiting) {
      <Confirmation
        key={waiting.proposal.outcome}
        proposal={waiting.proposal}
        is_again={waiting.is_again}
        on.decline={@waiting = none}
      />
    }
  </form>
}

view WordingFields(edit draft: Draft<Wording>) {
  <Field label="Title" value={edit @draft.title} required autocomplete="off" autofocus/>
  <div>
    <label>
      "Text"
      <textarea class="typed" value={edit @draft.body} style.min-height="22rem"></textarea>
    </label>
  </div>
}
