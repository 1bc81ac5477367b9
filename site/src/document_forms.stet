// Typing a new document, and editing one.
import editing { Draft }
import router
import ../../src/document { Wording }
import ../../src/documents
import ./file_layout { FileLayout }
import ./layout { Field }

view NewDocument(file_id: Text) at "/files/{file_id}/documents/new" in FileLayout {
  var draft = Draft<Wording>.blank()

  <form
    class="reading-width"
    edits={edit @draft}
    key={file_id}
    on.submit={
      id = await Server.documents.add(file_id, form)
      router.push("/files/{file_id}/documents/{id}")
    }
  >
    <h2>"Add a document"</h2>
    <WordingFields draft={edit @draft}/>
    <footer>
      <button class="primary">"Add to the file"</button>
      <button type="button" on.click={router.push("/files/{file_id}")}>"Cancel"</button>
    </footer>
  </form>
}

view EditDocument(file_id: Text, id: Int) at "/files/{file_id}/documents/{id}/edit" in FileLayout {
  live saved = await Server.documents.wording(file_id, id)
  var draft = Draft.of(@saved)

  fn close() { router.push("/files/{file_id}/documents/{id}") }

  <form
    class="reading-width"
    edits={edit @draft}
    key={id}
    on.submit={
      await Server.documents.retype(file_id, id, form)
      close()
    }
  >
    <hgroup>
      <h2>"Edit the text"</h2>
      <p>
        "Marks stay with their words. Repeats that were cleared in this document will have to be cleared again."
      </p>
    </hgroup>
    <WordingFields draft={edit @draft}/>
    <footer>
      <button class="primary">"Save"</button>
      <button type="button" on.click={close()}>"Cancel"</button>
    </footer>
  </form>
}

view WordingFields(edit draft: Draft<Wording>) {
  <Field label="Title" value={edit @draft.title} required autocomplete="off" autofocus/>
  <div>
    <label>
      "Text"
      <textarea class="typed" value={edit @draft.body} style.min-height="22rem"></textarea>
    </label>
  </div>
}
