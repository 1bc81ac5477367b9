// The heading and the steps that go round each of a file's screens.
import icons { Icon }
import router
import ../../src/files
import ./file_actions { FileActions, StatusBadge, StatusNotice }
import ./layout { Office }

pub view FileLayout(file_id: Text, children: view()) at "/files/{file_id}" in Office {
  live file = await Server.files.overview(file_id)
  live step = router.segments().get(2) else "documents"

  // A file's title may have something to withhold, so it's kept out of the browser's history, and
  // off a printout of the public copy.
  <title>"File · Records Office"</title>
  <main class="flow file">
    <header class="screen-only">
      <hgroup>
        <h1>{@file.title}</h1>
        <p class="row">
          <StatusBadge status={@file.status}/>
          <span class="file-totals">
            "{(@file.documents.size - 1).with_noun("document", "documents")} · "
            {@file.marks.with_noun("mark", "marks")}
          </span>
        </p>
      </hgroup>
      <FileActions file={@file}/>
    </header>
    <nav class="steps" aria-label="This file">
      <a href="/files/{file_id}" aria-current={if @step == "documents" { "page" }}>
        <Icon name={icons.highlighter}/>
        "Documents"
      </a>
      <a href="/files/{file_id}/repeats" aria-current={if @step == "repeats" { "page" }}>
        <Icon name={icons.scan_search}/>
        "Repeats"
        if @file.open_repeats > 0 { <span class="badge warning">"{@file.open_repeats}"</span> }
      </a>
      <a href="/files/{file_id}/copy" aria-current={if @step == "copy" { "page" }}>
        <Icon name={icons.stamp}/>
        "Public copy"
      </a>
      <a href="/files/{file_id}/history" aria-current={if @step == "history" { "page" }}>
        <Icon name={icons.clock}/>
        "History"
      </a>
    </nav>
    <StatusNotice file={@file}/>
    children()
  </main>
}

pub fn document_label(position: Int, title: Str) -> Text {
  if position == 0 { "Cover sheet" } else { "{position}. {title}" }
}
