// Where a file has got to, and the buttons that move it on.
import calls
import icons { Icon }
import router
import widgets/dialog
import ../../src/case_file { Note }
import ../../src/files { Overview, Status }
import ../../src/releasing

table tone(status: Status) -> Literal {
  :drafting  => "muted"
  :sent_back => "warning"
  :withdrawn => "danger"
  :in_review => "primary"
  :released  => "success"
}

pub view StatusBadge(status: Status) { <span class="badge {tone(status)}">{status.label}</span> }

pub view StatusNotice(file: Overview) {
  if file.note is some(note) {
    <div class="notice"><p><b class={tone(file.status)}>"{file.status.label}: "</b>{note}</p></div>
  } else if file.status is :released and file.release_number is some(number) {
    <div class="notice">
      <p>
        <b class="success">"This is public, as release {number}. "</b>
        "It can't be changed unless it's withdrawn."
      </p>
      <a class="button" href="/releases/{number}">"Open in the reading room"</a>
    </div>
  }
}

pub view FileActions(file: Overview) {
  <div class="row">
    if file.may_decide and file.release_number is none { <Delete file={file}/> }
    match file.status {
      :in_review => if file.may_decide { <SendBack file={file}/> }
      :released => if file.may_decide { <Withdraw file={file}/> }
      else => <button on.click={await Server.releasing.ask_for_review(file.id)}>
        <Icon name={icons.send}/>"Ask for a review"
      </button>
    }
  </div>
}

view Delete(file: Overview) {
  live decision = calls.deciding_on(file.revision)

  action delete() {
    skip if running

    detail = "Its documents, its marks and its history can't be brought back."
    if await dialog.confirm(
      "Delete this file?",
      detail: detail,
      accept: "Delete it",
      is_destructive: true,
    ) {
      await Server.files.delete(file.id, @decision.seen)
      router.push("/files")
    }
  }

  <button class="ghost" on.click={delete()}>"Delete file"</button>
}

view SendBack(file: Overview) {
  <ButtonWithNote
    label="Send back"
    question="What needs to be done?"
    accept="Send it back"
    on.send={await Server.releasing.send_back(file.id, value)}
  />
}

view Withdraw(file: Overview) {
  live decision = calls.deciding_on(file.revision)

  <ButtonWithNote
    label="Withdraw the release"
    question="Why is it being withdrawn?"
    accept="Withdraw it"
    on.send={await Server.releasing.withdraw(file.id, @decision.seen, value)}
  />
}

view ButtonWithNote(label: Str, question: Str, accept: Str, on.send: Note) {
  var is_open = false

  <button on.click={@is_open = true}><Icon name={icons.undo_2}/>{label}</button>
  if @is_open {
    <dialog.Dialog aria-label={label} on.close={@is_open = false}>
      <form on.submit={await on.send(form)}>
        <h2>{label}</h2>
        <label>
          {question}
          <textarea name="value" aria-label={question} required></textarea>
          <small>"Only the office will see this."</small>
        </label>
        <footer>
          <button class="primary">{accept}</button>
          <button type="button" on.click={@is_open = false}>"Cancel"</button>
        </footer>
      </form>
    </dialog.Dialog>
  }
}
