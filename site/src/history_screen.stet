// Who did what to a file, newest first.
import avatar { Avatar }
import locale
import ../../src/history
import ./file_layout { FileLayout }

view HistoryScreen(
  file_id: Text,
  before: Text? = none,
) at "/files/{file_id}/history" in FileLayout {
  live page = await Server.history.list(file_id, before)

  <ol class="list reading-width" aria-label="Changes">
    for line in @page.lines {
      <li>
        <Avatar name={line.author}/>
        <div>
          <p><strong>{line.author}</strong> " {line.action}"</p>
          <small>{locale.date_time(line.at)}</small>
        </div>
      </li>
    }
  </ol>
  <div class="row reading-width">
    if before is not none { <a href="/files/{file_id}/history">"Newest changes"</a> }
    if @page.next is some(next) {
      <a class="end" href="/files/{file_id}/history?before={next}">"Older changes"</a>
    }
  </div>
}
