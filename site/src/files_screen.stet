// The office's list of files.
import router
import ../../src/account
import ../../src/files
import ../../src/practice
import ./layout { Field, Office }

view FilesScreen() at "/files" in Office {
  live listed = await Server.files.list()
  live me = await Server.account.me()

  <title>"Files"</title>
  <main class="flow">
    <h1>"Files"</h1>
    <form
      class="row"
      on.submit={
        _ = await Server.files.start(form)
        form.reset()
      }
    >
      <Field label="Title" name="title" required/>
      <Field label="Description" name="body"/>
      <button class="primary">"Start the file"</button>
    </form>
    <ul class="list">
      for file in @listed { <li><a href="/files/{file.id}">{file.title}</a></li> }
    </ul>
    if @me?.is_supervisor == true {
      <button
        on.click={
          id = await Server.practice.add()
          router.push("/files/{id}")
        }
      >
        "Add a practice file"
      </button>
    }
  </main>
}
