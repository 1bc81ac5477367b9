// The office's list of files.
import ../../src/files
import ./layout { Field, Office }

view FilesScreen() at "/files" in Office {
  live listed = await Server.files.list()

  <title>"Files"</title>
  <main class="flow">
    <h1>"Files"</h1>
    <form
      class="row"
      on.submit={
        _ = await Server.files.start(form)
        form.reset()
      }
    >
      <Field label="Title" name="title" required/>
      <Field label="Description" name="body"/>
      <button class="primary">"Start the file"</button>
    </form>
    <ul class="list">
      for file in @listed { <li><a href="/files/{file.id}">{file.title}</a></li> }
    </ul>
  </main>
}
