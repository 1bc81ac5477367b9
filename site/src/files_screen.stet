// The office's list of files.
import icons { Icon }
import router
import extra/data_table
import widgets/dialog
import widgets/relative_time
import ../../src/account
import ../../src/files { ListedFile }
import ../../src/practice
import ./file_actions { StatusBadge }
import ./layout { Field, Office }

view FilesScreen() at "/files" in Office {
  live listed = await Server.files.list()
  live me = await Server.account.me()
  var is_starting = false

  <title>"Files · Records Office"</title>
  <main class="flow">
    <header>
      <hgroup>
        <h1>"Files"</h1>
        <p>"Type the documents, mark what to withhold, settle the repeats, and release."</p>
      </hgroup>
      if @me?.is_supervisor == true {
        <button class="ghost" on.click={open_file(await Server.practice.add())}>
          "Add a practice file"
        </button>
      }
      <button class="primary" on.click={@is_starting = true}>
        <Icon name={icons.plus}/>"New file"
      </button>
    </header>
    if @listed.is_empty() {
      <div class="empty"><Icon name={icons.folder_open}/><p>"There are no files yet."</p></div>
    } else {
      <Totals listed={@listed}/>
      <FileTable listed={@listed}/>
    }
  </main>
  if @is_starting { <NewFileDialog on.close={@is_starting = false}/> }
}

fn open_file(id: Str) { router.push("/files/{id}") }

view Totals(listed: List<ListedFile>) {
  <dl class="stats">
    <div>
      <dt>"Being prepared"</dt>
      <dd>"{listed.count(it => it.status is :drafting | :sent_back | :withdrawn)}"</dd>
    </div>
    <div>
      <dt>"Waiting for a review"</dt><dd>"{listed.count(it => it.status is :in_review)}"</dd>
    </div>
    <div><dt>"Repeats to decide"</dt><dd>"{listed.sum(it => it.open_repeats)}"</dd></div>
    <div><dt>"Public"</dt><dd>"{listed.count(it => it.status is :released)}"</dd></div>
  </dl>
}

view FileTable(listed: List<ListedFile>) {
  live statuses =
    files.Status.all.map(it => data_table.FilterOption { value: it.name, label: it.label })
  live columns = [
    data_table.column("title", "File"),
    data_table.column("status", "Status", filter: true, options: @statuses, searchable: false),
    data_table.column("documents", "Documents", numeric: true, searchable: false),
    data_table.column("marks", "Marks", numeric: true, searchable: false),
    data_table.column("open_repeats", "Open repeats", numeric: true, searchable: false),
    data_table.column("changed_at", "Last change", searchable: false),
  ]
  live table = data_table.table(listed, file => file.id, @columns, default_sort: "-changed_at")

  <data_table.DataTable table={@table} label="Files">
    view cell(file, field) {
      match field {
        "title" => <a class="row-link" href="/files/{file.id}">{file.title}</a>
        "status" => <StatusBadge status={file.status}/>
        "open_repeats" if file.open_repeats > 0 => <b class="warning">"{file.open_repeats}"</b>
        "changed_at" => <span>
          <relative_time.RelativeTime at={file.changed_at} is_past={true}/>
          <span class="muted">" by {file.changed_by}"</span>
        </span>
        else => "{@table.cell_text(file, field)}"
      }
    }
  </data_table.DataTable>
}

view NewFileDialog(on.close) {
  <dialog.Dialog aria-label="Start a file" on.close={on.close()}>
    <form
      on.submit={
        id = await Server.files.start(form)
        open_file(id)
      }
    >
      <hgroup>
        <h2>"Start a file"</h2>
        <p>"These go on its cover sheet, which is marked and released like any other document."</p>
      </hgroup>
      <Field label="Title" name="title" required autocomplete="off"/>
      <div><label>"Description" <textarea name="body"></textarea></label></div>
      <footer>
        <button class="primary">"Start the file"</button>
        <button type="button" on.click={on.close()}>"Cancel"</button>
      </footer>
    </form>
  </dialog.Dialog>
}
