import icons { Icon }
import site
import widgets/dialog
import widgets/shortcuts
import widgets/toasts
import widgets/tooltips
import ./store
import ./views/home { Home }
import ./views/workshop { Workshop }

const config = site.Config { base: "./" }

type Shortcut = undo | redo

const commands = [
  shortcuts.Command { id: Shortcut.undo, label: "Undo", keys: "mod+z" },
  shortcuts.Command { id: Shortcut.redo, label: "Redo", keys: "mod+shift+z" },
]

fn run(shortcut: Shortcut) {
  match shortcut {
    :undo => store.go_back()
    :redo => store.go_forward()
  }
}

// The query string chooses the screen, so that any host that serves plain files can serve the page.
view Page(what_if: Int? = none) at "/" {
  var listener = shortcuts.Listener()

  <div class="shell" on.keydown={if @listener.press(event, commands) is some(id) { run(id) }}>
    <header>
      <a class="brand" href="/"><Icon name={icons.split}/>"What Changes After That"</a>
      <nav>
        <a href="/" aria-current="page"><Icon name={icons.sparkles}/>"What-ifs"</a>
      </nav>
      <div class="row">
        <button
          class="ghost icon"
          aria-label="Undo"
          data-tip="Undo"
          disabled={not store.can_go_back}
          on.click={run(:undo)}
        >
          <Icon name={icons.undo_2}/>
        </button>
        <button
          class="ghost icon"
          aria-label="Redo"
          data-tip="Redo"
          disabled={not store.can_go_forward}
          on.click={run(:redo)}
        >
          <Icon name={icons.redo_2}/>
        </button>
      </div>
    </header>
    if what_if is some(id) { <Workshop key={id} id={id}/> } else { <Home/> }
    <dialog.ConfirmDialog/>
    <toasts.ToastList/>
    <tooltips.Tooltips/>
  </div>
}
