// Passing a notebook round the circle as a file, and starting another.
import browser
import icons { Icon }
import json
import uploads
import widgets/dialog
import widgets/menus
import widgets/toasts
import ../rules/notebook { Notebook }
import ../rules/notebook_file { read_notebook }
import ../rules/saga { Saga }
import ../rules/sample { drowned_bell }
import ../store

fn save_copy() {
  Files.download(File([json.pretty(json.encode(store.book))], "{store.saga.title}.json"))
}

pub view StoryFiles() {
  // This isn't asked with `dialog.confirm`, which can withdraw its question after a file is chosen.
  var replacement: Notebook? = none

  action open_file(file: File) {
    queue if running

    @replacement = read_notebook(await Files.read_text(file) else "")
    if @replacement is none {
      toasts.show("That isn't a story that this page saved, or it has been damaged.", kind: :error)
    }
  }

  <button class="end" on.click={save_copy()}><Icon name={icons.download}/>"Save a copy"</button>
  <uploads.FileButton
    accept=".json"
    multiple={false}
    on.files={for file in value { open_file(file) }}
  >
    <Icon name={icons.folder_open}/>"Open a copy"
  </uploads.FileButton>
  <menus.Menu>
    view label() { "Start over" <Icon name={icons.chevron_down}/> }
    <menus.MenuItem on.click={@replacement = Notebook.of(Saga { title: "An untitled story" })}>
      "With a blank story"
    </menus.MenuItem>
    <menus.MenuItem on.click={@replacement = Notebook.of(drowned_bell())}>
      "With The Drowned Bell"
    </menus.MenuItem>
  </menus.Menu>
  if @replacement is some(incoming) {
    <ReplaceDialog incoming={incoming} on.close={@replacement = none}/>
  }
}

view ReplaceDialog(incoming: Notebook, on.close) {
  fn accept() {
    if store.change(book => book = copy incoming) { on.close() }
  }

  <dialog.AlertDialog aria-label="Replace the story" on.close={on.close()}>
    <div class="stack">
      <h2>"Replace “{store.saga.title}” with “{incoming.saga.title}”?"</h2>
      <p>"Its what-ifs go with it. To keep them, save a copy first."</p>
      <div class="row">
        <button class="end" on.click={on.close()}>"Cancel"</button>
        <button class="danger" on.click={accept()}>"Replace"</button>
      </div>
    </div>
  </dialog.AlertDialog>
}
