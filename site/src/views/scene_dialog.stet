// The form for adding or editing one of the original story's scenes.
import widgets/dialog
import ../rules/facts { Fact }
import ../rules/saga { ChapterNumber }
import ../rules/scene_edits { Loss, SceneEdit, attempt }
import ../rules/scenes { Scene }
import ../store
import ./discard_question { may_discard }
import ./fact_select { FactSelect }
import ./people_select { PeopleSelect }
import ./stale_warning { StaleWarning }

pub view SceneDialog(scene: Scene, on.close) {
  var opened_with = store.saga.scene(scene.id)
  var draft = copy scene
  var chapter = ChapterNumber.of(scene.chapter)

  live is_new = store.saga.position(scene.id) is none
  live possible = store.saga.possible_facts(@draft.cast)
  live causes = store.saga.scenes.filter(it => it.id != scene.id).map(it => Fact.happened(it.id))

  fn save() {
    number = @chapter else return
    edited = Scene {
      ..@draft,
      chapter: number,
      title: @draft.title.trim(),
      summary: @draft.summary.trim(),
    }

    await make(:save(edited.with_users_cast()))
  }

  // Another tab may save while the question is open, so each yes is followed by a fresh attempt.
  fn make(scene_edit: SceneEdit) {
    seen = store.saga.scene(scene.id)
    var agreed = List<Loss>()
    loop {
      store.catch_up()

      // The form warns of this, but the question may have hidden the warning.
      if store.saga.scene(scene.id) != seen { return }

      match attempt(store.book, scene_edit, agreed) {
        :made(edited) => {
          if store.change(book => book = copy edited) { await on.close() }
          return
        }
        :question(lost) => {
          if not await may_discard(
            lost,
            is_deleting: scene_edit is :delete(_),
            is_again: not agreed.is_empty(),
          ) {
            return
          }

          agreed = lost
        }
      }
    }
  }

  // A click outside would lose a half-filled form, so this kind of dialog ignores one.
  <dialog.AlertDialog class="roomy" aria-label="Scene" on.close={on.close()}>
    <form on.submit={await save()}>
      <h2>
        if @is_new { "A new scene" } else { "Edit this scene" }
      </h2>
      <div class="title-fields">
        <label>"Title" <input autofocus value={edit @draft.title}/></label>
        <label>"Chapter" <input inputmode="numeric" value={edit @chapter}/></label>
      </div>
      if @chapter is none {
        <p class="danger">"A chapter is a whole number, such as 3."</p>
      }
      <label>
        "What happens"
        <textarea
          placeholder="If you use names, they'll change when the scene is recast."
          value={edit @draft.summary}
        ></textarea>
      </label>
      <PeopleSelect label="Who's in it" chosen={edit @draft.cast}/>
      <FactSelect
        titles={store.original_titles}
        label="What it needs"
        phrasing={:need}
        offered={@possible + @causes}
        chosen={edit @draft.needs}
      />
      <FactSelect
        titles={store.original_titles}
        label="What comes of it"
        phrasing={:outcome}
        offered={@possible}
        chosen={edit @draft.outcomes}
      />
      if store.saga.scene(scene.id) != @opened_with { <StaleWarning/> }
      <div class="row">
        if not @is_new {
          <button type="button" class="danger" on.click={await make(:delete(scene.id))}>
            "Delete the scene"
          </button>
        }
        <button type="button" class="end" on.click={on.close()}>"Cancel"</button>
        <button class="primary" disabled={@draft.title.is_blank() or @chapter is none}>
          "Save"
        </button>
      </div>
    </form>
  </dialog.AlertDialog>
}
