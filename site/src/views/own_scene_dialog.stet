// The form for adding or editing one of the writer's own scenes, which says what would follow.
import widgets/dialog
import ../rules/facts { SceneId }
import ../rules/own_edits { OwnEdit, attempt_own, place_of, places, trial }
import ../rules/scenes { Scene }
import ../rules/steps { position_in }
import ../rules/timeline { follow, revised_history }
import ../rules/titles { revised_titles, written_titles }
import ../rules/what_if { WhatIf }
import ../rules/wording { objection_text }
import ../store
import ./forecast { Forecast }
import ./scene_fields { SceneFields }
import ./scene_saving { edit_with_consent }
import ./situation { Situation }
import ./stale_warning { StaleWarning }

// What the form opens with. A scene that she has already written needs no `after`.
pub data Writing { scene: Scene, after: SceneId? = none }

pub fn new_scene_after(after: SceneId) -> Writing {
  Writing { scene: Scene { id: 0, chapter: 0, title: "" }, after }
}

pub view OwnSceneDialog(what_if: WhatIf, writing: Writing, on.close) {
  var opened_with = what_if.own_scene(writing.scene.id)
  var picked = writing.after

  // The words are kept apart, so that typing them doesn't follow the whole story again.
  var title = copy writing.scene.title
  var summary = copy writing.scene.summary
  var draft = copy writing.scene

  live id = writing.scene.id
  live is_followed = what_if.change.obstacle(store.saga) is none
  live timeline = follow(store.saga, what_if)
  live titles = if @is_followed {
    revised_titles(@timeline)
  } else {
    written_titles(what_if.story(store.saga))
  }

  live after = if @picked is none { place_of(store.saga, what_if, @id) } else { @picked }

  live tried = trial(store.book, what_if, @draft.with_users_cast(), @picked)
  live position = position_in(@tried.timeline, @tried.id)
  live earlier = @tried.timeline[..(@position else 0)].list()
  live history = revised_history(store.saga, @earlier)

  fn save() {
    written = Scene { ..@draft, title: @title.trim(), summary: @summary.trim() }
    await make(:save(written.with_users_cast(), @picked))
  }

  // If it's refused, the form already shows the objection.
  fn make(own_edit: OwnEdit) {
    is_made = await edit_with_consent(
      own_edit is :delete(_),
      () => (try store.book.what_if(what_if.id)).own_scene(@id),
      agreed => some(attempt_own(store.book, what_if.id, own_edit, agreed)) catch _ { none },
    )

    if is_made { await on.close() }
  }

  // A click outside would lose a half-filled form, so this kind of dialog ignores one.
  <dialog.AlertDialog class="roomy" aria-label="Your scene" on.close={on.close()}>
    <form on.submit={await save()}>
      <h2>
        if what_if.is_own(@id) { "Edit your scene" } else { "A scene of your own" }
      </h2>
      <label>"Title" <input autofocus value={edit @title}/></label>
      <label>"What happens" <textarea value={edit @summary}></textarea></label>
      if @is_followed {
        <label>
          "It goes straight after"
          <select value={@after} on.change={@picked = value}>
            if @position is none { <option value="">"Choose a scene…"</option> }
            for step in places(@timeline) if step.original.id != @id key step.original.id {
              <option value="{step.original.id}">
                "{step.original.chapter}. {step.scene().title}"
              </option>
            }
          </select>
        </label>
      }
      if @position is not none {
        <Situation history={@history} is_provisional={@earlier.any(step => step.is_open())}/>
      }
      <SceneFields titles={@titles} draft={edit @draft}/>
      <div class="forecast" role="status">
        if @tried.objection is some(objection) {
          <p class="danger">{objection_text(@titles, objection, @history)}</p>
          if objection is :lacks(:unclaimed(_)) {
            <p class="muted">"To hand an object over, add who has it to what the scene needs."</p>
          }
        } else if @is_followed {
          <Forecast
            before={@timeline}
            after={@tried.timeline.filter(step => step.original.id != @tried.id)}
          />
        }
      </div>
      if what_if.own_scene(@id) != @opened_with { <StaleWarning/> }
      <div class="row">
        if what_if.is_own(@id) {
          <button type="button" class="danger" on.click={await make(:delete(@id))}>
            "Delete the scene"
          </button>
        }
        <button type="button" class="end" on.click={on.close()}>"Cancel"</button>
        <button class="primary" disabled={@title.is_blank() or @tried.objection is not none}>
          "Save"
        </button>
      </div>
    </form>
  </dialog.AlertDialog>
}
