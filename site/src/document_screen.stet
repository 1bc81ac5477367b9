// Where an officer reads a file's documents and marks them.
import calls
import icons { Icon }
import router
import widgets/dialog
import ../../src/documents { ShownDocument }
import ../../src/files { Overview }
import ./file_layout { document_label, FileLayout }
import ./marking { Marking }

view CoverScreen(file_id: Text) at "/files/{file_id}" in FileLayout {
  live file = await Server.files.overview(file_id)
  live shown = await Server.documents.one(file_id, none)

  <Desk file={@file} shown={@shown}/>
}

view DocumentScreen(file_id: Text, id: Int) at "/files/{file_id}/documents/{id}" in FileLayout {
  live file = await Server.files.overview(file_id)
  live shown = await Server.documents.one(file_id, id)

  <Desk file={@file} shown={@shown}/>
}

view Desk(file: Overview, shown: ShownDocument) {
  <div class="with-contents">
    <Contents file={file} current={shown.id}/>
    <Marking key={shown.version} file_id={file.id} shown={shown}>
      <div class="row">
        <p class="row legend">
          <span class="run-withheld">"Withheld"</span>
          <span class="run-repeat">"Repeat"</span>
          <span class="run-cleared">"Cleared"</span>
        </p>
        if shown.may_change { <DocumentButtons file_id={file.id} shown={shown}/> }
      </div>
    </Marking>
  </div>
}

view Contents(file: Overview, current: Int) {
  <nav class="contents-list" aria-label="Documents in this file">
    for position, listed in file.documents key listed.id {
      <a
        href="/files/{file.id}/documents/{listed.id}"
        aria-current={if listed.id == current { "page" }}
      >
        <span>{document_label(position, listed.title)}</span>
        <small>
          {listed.marks.with_noun("mark", "marks")}
          if listed.open_repeats > 0 {
            " · "
            <b class="warning">{listed.open_repeats.with_noun("repeat", "repeats")}</b>
          }
        </small>
      </a>
    }
    if file.status is not :released {
      <a class="button" href="/files/{file.id}/documents/new">
        <Icon name={icons.plus}/>"Add a document"
      </a>
    }
  </nav>
}

view DocumentButtons(file_id: Str, shown: ShownDocument) {
  live decision = calls.deciding_on(shown.version)

  action remove() {
    skip if running

    detail = "Its text can't be brought back. What's marked in it will still be looked for in the rest of the file."
    if await dialog.confirm(
      "Remove this document?",
      detail: detail,
      accept: "Remove it",
      is_destructive: true,
    ) {
      await Server.documents.remove(file_id, shown.id, @decision.seen)
      router.push("/files/{file_id}")
    }
  }

  <div class="row end">
    <a class="button ghost small" href="/files/{file_id}/documents/{shown.id}/edit">
      <Icon name={icons.pencil}/>"Edit text"
    </a>
    if not shown.is_cover {
      <button class="ghost small" on.click={remove()}><Icon name={icons.trash}/>"Remove"</button>
    }
  </div>
}
