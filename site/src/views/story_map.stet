// The story as a chart of lifelines, with arcs to show how a change spreads.
import ../rules/facts { SceneId }
import ../rules/outline { Entry, chapters, own_label }
import ../rules/storylines { Column, Ripple, Thread, columns, threads }
import ../store

pub view StoryMap(
  all: [Entry],
  arcs: [Ripple],
  current: SceneId?,
  at_issue: Thread?,
  on.open: SceneId,
  children: view(),
) {
  // Until the writer picks a thread, the map follows the one that's at issue.
  var picked: Int? = none

  live offered = threads(store.saga)
  live position: Int = @picked else (@offered.find_where(it => it == at_issue) else 0)
  live drawn = columns(store.saga, all, @offered.get(@position))

  <figure class="map" aria-label="Story map">
    <figcaption>
      children()
      if not @offered.is_empty() {
        <div class="thread">
          <select aria-label="Thread to follow" value={@position} on.change={@picked = value}>
            for at, thread in @offered key at {
              <option value="{at}">
                match thread {
                  :object(name) => "Who has {name}"
                  :secret(name) => "Who knows {name}"
                }
              </option>
            }
          </select>
        </div>
      }
    </figcaption>
    <div class="chart">
      <ul class="names">
        for person in store.saga.people { <li>{person}</li> }
      </ul>
      <div class="plot" style.min-width="{all.size * 2}em">
        if not arcs.is_empty() { <Arcs all={all} arcs={arcs} current={current}/> }
        <div class="stops" class.long={all.size > 60}>
          for at, column in @drawn key at {
            <Stop
              column={column}
              is_current={current == column.entry.original}
              on.click={on.open(column.entry.original)}
            />
          }
        </div>
        <div class="chapters" aria-hidden="true">
          for chapter in chapters(all) {
            <span style.flex-grow="{chapter.entries.size}">
              <abbr class="wide-only">"Ch. "</abbr>"{chapter.number}"
            </span>
          }
        </div>
      </div>
    </div>
  </figure>
}

// Each column is ten units wide, and the picture is stretched to fit over them.
view Arcs(all: [Entry], arcs: [Ripple], current: SceneId?) {
  <svg class="arcs" viewBox="0 0 {all.size * 10} 60" preserveAspectRatio="none" aria-hidden="true">
    for at, arc in arcs key at {
      start = arc.from * 10 + 5
      end = arc.to * 10 + 5
      peak = 40 - min((arc.to - arc.from) * 4, 57)
      <path
        class="is-{arc.mark.name}"
        class.current={all.get(arc.to)?.original == current}
        d="M{start} 60C{start} {peak} {end} {peak} {end} 60"
      />
    }
  </svg>
}

view Stop(column: Column, is_current: Bool, on.click) {
  live entry = column.entry
  live name: Text = if @entry.is_own {
    "{@entry.scene.title} ({own_label.lower_ascii()})"
  } else {
    @entry.scene.title
  }

  <button
    class="plain stop is-{@entry.mark.name}"
    class.own={@entry.is_own}
    class.untold={not @entry.is_told}
    aria-label="{@name}: {@entry.mark.label}"
    aria-current={if is_current { "step" }}
    data-tip={@name}
    on.click={on.click()}
  >
    for lane, cell in column.cells key lane {
      <span class="cell from-{cell.before.name} to-{cell.after.name}">
        if cell.is_present { <i></i> }
      </span>
    }
    if column.cells.find_where(cell => cell.is_present) is some(first) {
      last = column.cells.find_last_where(cell => cell.is_present) else first
      <span class="tie" style.grid-row="{first + 1} / {last + 2}"></span>
    }
  </button>
}
