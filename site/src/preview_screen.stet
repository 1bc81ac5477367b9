// The file as visitors would see it. A supervisor releases it from here, with the copy in view.
import calls
import icons { Icon }
import widgets/dialog
import ../../src/files { Overview }
import ../../src/releasing
import ./file_layout { FileLayout }
import ./public_views { CopyReader }

view PreviewScreen(file_id: Text) at "/files/{file_id}/copy" in FileLayout {
  live file = await Server.files.overview(file_id)
  live preview = await Server.releasing.preview(file_id)

  if @file.status is not :released {
    <IgnoredNotice file_id={file_id} ignored={@preview.ignored_parts}/>
    <ReleaseBar file={@file} revision={@preview.revision}/>
  }
  <CopyReader contents={@preview.contents}/>
}

view IgnoredNotice(file_id: Text, ignored: List<Text>) {
  if ignored.is_empty() { return }
  <div class="notice">
    <p>
      <b class="warning">"Ignored in this file: "</b>
      "{ignored.join(", ")}. Nothing checks whether this copy shows "
      if ignored.size == 1 { "that part" } else { "those parts" }
      " of what's withheld."
    </p>
    <a class="button" href="/files/{file_id}/repeats">"See the ignored parts"</a>
  </div>
}

view ReleaseBar(file: Overview, revision: Int) {
  live decision = calls.deciding_on(revision)

  action release() {
    skip if running

    detail = "Anyone will be able to read, search and download it. You can withdraw it later, but not the copies that people have made."
    if await dialog.confirm(
      "Release this copy to the public?",
      detail: detail,
      accept: "Release it",
    ) {
      await Server.releasing.release(file.id, @decision.seen)
    }
  }

  <div class="notice">
    if file.open_repeats > 0 {
      <p>
        <b class="warning">"This copy can't be released yet. "</b>
        "It shows {file.open_repeats.with_noun("repeat", "repeats")} of what's withheld."
      </p>
      <a class="button" href="/files/{file.id}/repeats">"Go to the repeats"</a>
    } else {
      <p>
        <b class="success">"No repeats are left. "</b>
        "Read this copy through, since a detail that was never marked can't be found."
      </p>
      if file.may_decide {
        <button class="primary" on.click={release()}>
          <Icon name={icons.stamp}/>"Release this copy"
        </button>
      }
    }
  </div>
}
