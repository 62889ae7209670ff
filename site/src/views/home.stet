// The first screen, where a writer picks a change to follow.
import icons { Icon }
import router
import widgets/dialog
import ../rules/change { Change, suggested_changes }
import ../rules/facts { SceneId }
import ../rules/outline { mark_of, original_entries }
import ../rules/steps { Step }
import ../rules/timeline { follow }
import ../rules/what_if { WhatIf }
import ../rules/wording { question }
import ../store
import ./change_dialog { ChangeDialog }
import ./story_map { StoryMap }

fn begin(chosen: Change) {
  if store.change(book => book.begin(chosen)) { router.push("/?what_if={store.book.last_id}") }
}

fn own_scenes(id: Int) -> List<SceneId> {
  store.catch_up()
  what_if = store.book.what_if(id) else return []
  what_if.own.map(it => it.scene.id)
}

// It asks again if another tab has added a scene while the question was open.
fn delete(id: Int) {
  loop {
    agreed = own_scenes(id)
    count = agreed.size.with_noun("scene", "scenes")
    is_wanted = await dialog.confirm(
      "Delete this what-if and its answers?",
      detail: if agreed.is_empty() { "" } else { "{count} of your own would go with it." },
      accept: "Delete",
      is_destructive: true,
    )

    if not is_wanted { return }
    if own_scenes(id).all(scene => agreed.has(scene)) { break }
  }

  _ = store.change(book => book.what_ifs.retain(it => it.id != id))
}

pub view Home() {
  var altering: SceneId? = none

  live suggestions = suggested_changes(store.saga)

  <main class="screen">
    <hgroup class="opening">
      <p class="kicker">{store.saga.title}</p>
      <h1>"Pull one thread. " <em>"See what unravels."</em></h1>
      <p class="lead">
        "Alter a single event, and settle each later scene that it puts in doubt. "
        "You'll end with a timeline that holds together, and a list of the scenes to write."
      </p>
    </hgroup>
    if not store.book.what_ifs.is_empty() {
      <section>
        <h2>"Your what-ifs"</h2>
        <ul class="tiles saved">
          for what_if in store.book.what_ifs.reversed() key what_if.id {
            <Saved what_if={what_if}/>
          }
        </ul>
      </section>
    }
    if not @suggestions.is_empty() {
      <section>
        <h2>"Questions to start with"</h2>
        <ul class="tiles suggested">
          for at, suggestion in @suggestions key at { <Suggestion suggestion={suggestion}/> }
        </ul>
      </section>
    }
    if store.saga.scenes.is_empty() {
      <p class="empty">
        "This story has no scenes to alter yet. " <a href="/?show=story">"List its events"</a>
      </p>
    } else if not store.saga.plot_holes().is_empty() {
      <p class="empty">
        "The original story has plot holes. " <a href="/?show=story">"Mend them first"</a>
      </p>
    } else {
      <section>
        <h2>"Or alter any scene"</h2>
        <StoryMap
          all={original_entries(store.saga)}
          arcs={[]}
          current={@altering}
          at_issue={none}
          on.open={@altering = value}
        >
          <select class="scene-chooser" aria-label="Scene to alter" value={edit @altering}>
            <option value="">"Choose one here, or on the map…"</option>
            for scene in store.saga.scenes key scene.id {
              <option value="{scene.id}">"{scene.chapter}. {scene.title}"</option>
            }
          </select>
        </StoryMap>
      </section>
    }
    if @altering is some(id) and store.saga.scene(id) is some(scene) {
      <ChangeDialog scene={scene} on.begin={begin(value)} on.close={@altering = none}/>
    }
  </main>
}

view Suggestion(suggestion: Change) {
  live timeline = follow(store.saga, WhatIf { id: 0, change: suggestion })
  live title = question(store.saga, suggestion)

  <li class="tile">
    <button class="plain tile-title" on.click={begin(suggestion)}>{@title}</button>
    <Strip timeline={@timeline}/>
    <small>
      "Endangers {@timeline.count(step => step.is_open()).with_noun("scene", "scenes")}"
    </small>
  </li>
}

view Saved(what_if: WhatIf) {
  live timeline = follow(store.saga, what_if)
  live open = @timeline.count(step => step.is_open())
  live title = question(store.saga, what_if.change)

  <li class="tile">
    <a class="tile-title" href="/?what_if={what_if.id}">{@title}</a>
    <button
      class="ghost icon small delete"
      aria-label="Delete: {@title}"
      on.click={await delete(what_if.id)}
    >
      <Icon name={icons.x}/>
    </button>
    if what_if.change.obstacle(store.saga) is none {
      <Strip timeline={@timeline}/>
      <small>
        if @open == 0 {
          "Ready to write"
        } else {
          "{@open.with_noun("scene", "scenes")} still in danger"
        }
      </small>
    } else {
      <small>"Doesn't fit the story as it is now"</small>
    }
  </li>
}

// A whole timeline in miniature, with a tick for each of the story's scenes and the writer's.
view Strip(timeline: [Step]) {
  <div class="strip" aria-hidden="true">
    for step in timeline key step.original.id { <span class="is-{mark_of(step.fate).name}"></span> }
  </div>
}
