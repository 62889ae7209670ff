import icons { Icon }
import widgets/dialog
import widgets/shortcuts
import widgets/toasts
import widgets/tooltips
import ./store
import ./views/damage_alerts { DamageAlerts }
import ./views/home { Home }
import ./views/story { Story }
import ./views/workshop { Workshop }

type Section = what_ifs | story
type Shortcut = undo | redo

const commands = [
  shortcuts.Command { id: Shortcut.undo, label: "Undo", keys: "mod+z" },
  shortcuts.Command { id: Shortcut.redo, label: "Redo", keys: "mod+shift+z" },
]

fn run(shortcut: Shortcut) {
  match shortcut {
    :undo => store.go_back()
    :redo => store.go_forward()
  }
}

// The query string chooses the screen, so that any host that serves plain files can serve the page.
view Page(what_if: Int? = none, show: Section = :what_ifs) at "/" {
  var listener = shortcuts.Listener()

  <div class="shell" on.keydown={if @listener.press(event, commands) is some(id) { run(id) }}>
    <header>
      <a class="brand" href="/"><Icon name={icons.split}/>"What Changes After That"</a>
      <nav>
        <a href="/" aria-current={if show == :what_ifs { "page" }}>
          <Icon name={icons.sparkles}/>"What-ifs"
        </a>
        <a href="/?show=story" aria-current={if show == :story { "page" }}>
          <Icon name={icons.book_open}/>"The story"
        </a>
      </nav>
      <div class="row">
        <button
          class="ghost icon"
          aria-label="Undo"
          data-tip="Undo"
          disabled={not store.can_go_back}
          on.click={run(:undo)}
        >
          <Icon name={icons.undo_2}/>
        </button>
        <button
          class="ghost icon"
          aria-label="Redo"
          data-tip="Redo"
          disabled={not store.can_go_forward}
          on.click={run(:redo)}
        >
          <Icon name={icons.redo_2}/>
        </button>
      </div>
    </header>
    <DamageAlerts/>
    if show == :story {
      <Story/>
    } else if what_if is some(id) {
      <Workshop key={id} id={id}/>
    } else {
      <Home/>
    }
    <dialog.ConfirmDialog/>
    <toasts.ToastList/>
    <tooltips.Tooltips/>
  </div>
}
