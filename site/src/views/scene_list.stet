// The revised timeline, chapter by chapter.
import icons { Icon }
import ../rules/facts { SceneId }
import ../rules/outline { Entry, chapters, own_label }

pub view SceneList(all: [Entry], current: SceneId?, on.open: SceneId, on.add) {
  <section class="timeline">
    <div class="row">
      <h2>"The revised timeline"</h2>
      <button class="small end" on.click={on.add()}><Icon name={icons.plus}/>"Add a scene"</button>
    </div>
    for chapter in chapters(all) {
      <h3 class="kicker">"Chapter {chapter.number}"</h3>
      <ol>
        for at, entry in chapter.entries key at {
          <li
            class="is-{entry.mark.name}"
            class.own={entry.is_own}
            class.untold={not entry.is_told}
          >
            <button
              class="plain"
              aria-current={if current == entry.original { "step" }}
              on.click={on.open(entry.original)}
            >
              <span class="title">{entry.scene.title}</span>
              if entry.is_own { <span class="mark is-own">{own_label}</span> }
              if entry.mark != :as_written { <span class="mark">{entry.mark.label}</span> }
            </button>
          </li>
        }
      </ol>
    }
  </section>
}
