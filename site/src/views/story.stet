// The screen on which a circle keeps its list of the original story's events.
import icons { Icon }
import extra/sortable
import ../rules/facts { SceneId }
import ../rules/saga { PlotHole }
import ../rules/scenes { Scene, distinct }
import ../rules/wording { as_need, as_outcome, listed }
import ../store
import ./name_lists { NameLists }
import ./scene_dialog { SceneDialog }
import ./story_files { StoryFiles }

pub view Story() {
  var editing: Scene? = none

  live holes = store.saga.plot_holes()

  fn add_scene() {
    @editing = Scene { id: 0, chapter: store.saga.scenes.last()?.chapter else 1, title: "" }
  }

  <main class="screen">
    <div class="row">
      <hgroup>
        <p class="kicker">"The original story"</p>
        <h1>{store.saga.title}</h1>
      </hgroup>
      <StoryFiles/>
      <button class="primary" on.click={add_scene()}>
        <Icon name={icons.plus}/>"Add a scene"
      </button>
    </div>
    if not @holes.is_empty() {
      titles = distinct(@holes.map(hole => store.original_titles.quoted(hole.scene)))
      <p class="alert warning" role="status">
        "What-ifs have to wait until you mend the plot holes in {listed(titles)}."
      </p>
    }
    <div class="story">
      if store.saga.scenes.is_empty() {
        <p class="empty">
          "There are no scenes yet. Name the people, objects and secrets, and then add the first."
        </p>
      } else {
        <Chapters holes={@holes} on.open={@editing = value}/>
      }
      <NameLists/>
    </div>
    if @editing is some(scene) { <SceneDialog scene={scene} on.close={@editing = none}/> }
  </main>
}

view Chapters(holes: [PlotHole], on.open: Scene) {
  live numbers = distinct(store.saga.scenes.map(scene => scene.chapter))
  live lists = @numbers.map(number => store.saga.scenes.filter(scene => scene.chapter == number))

  fn move_scene(move: sortable.Move<SceneId>) {
    chapter = @numbers[move.to.list]
    _ = store.change(book => {
      move.apply(edit book.saga.scenes, scene => scene.id)
      if book.saga.scene(move.id) is some(moved) { book.replace_scene(Scene { ..moved, chapter }) }
    })
  }

  live board =
    sortable.board(@lists, scene => scene.id, scene => scene.title, on.move: move_scene(value))

  <div class="chapters">
    for at, number in @numbers key number {
      <section>
        <h2>"Chapter {number}"</h2>
        <sortable.Column board={@board} index={at} label="Chapter {number}" by_handle_only={true}>
          view row(scene) {
            <Event scene={scene} holes={holes} on.open={on.open(scene)}/>
          }
        </sortable.Column>
      </section>
    }
  </div>
}

view Event(scene: Scene, holes: [PlotHole], on.open) {
  <div class="event">
    <h3>{scene.title} " " <small>{listed(scene.cast)}</small></h3>
    <button class="ghost icon small" aria-label="Edit {scene.title}" on.click={on.open()}>
      <Icon name={icons.pencil}/>
    </button>
    if not scene.summary.is_empty() { <p class="muted">{scene.summary}</p> }
    <div class="facts">
      for at, need in scene.requirements() key at {
        if holes.has(PlotHole { scene: scene.id, need }) {
          <span class="mark is-dropped hole">
            "Needed, but not so here: {as_need(store.original_titles, need)}"
          </span>
        } else if scene.needs.has(need) {
          <span class="mark is-as_written">{as_need(store.original_titles, need)}</span>
        }
      }
      for at, outcome in scene.outcomes key at {
        <span class="mark is-supplied">"→ {as_outcome(store.original_titles, outcome)}"</span>
      }
    </div>
    if holes.any(hole => hole.scene == scene.id and hole.need is :unclaimed(_)) {
      <p class="muted">"To hand an object over, add who has it to what the scene needs."</p>
    }
  </div>
}
