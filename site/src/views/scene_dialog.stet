// The form for adding or editing one of the original story's scenes.
import widgets/dialog
import ../rules/saga { ChapterNumber }
import ../rules/scene_edits { SceneEdit, attempt }
import ../rules/scenes { Scene }
import ../store
import ./scene_fields { SceneFields }
import ./scene_saving { edit_with_consent }
import ./stale_warning { StaleWarning }

pub view SceneDialog(scene: Scene, on.close) {
  var opened_with = store.saga.scene(scene.id)
  var chapter = ChapterNumber.of(scene.chapter)

  // The words are kept apart, so that typing them doesn't draw the other fields again.
  var title = copy scene.title
  var summary = copy scene.summary
  var draft = copy scene

  live is_new = store.saga.position(scene.id) is none

  fn save() {
    number = @chapter else return
    edited = Scene { ..@draft, chapter: number, title: @title.trim(), summary: @summary.trim() }
    await make(:save(edited.with_users_cast()))
  }

  fn make(scene_edit: SceneEdit) {
    is_made = await edit_with_consent(
      scene_edit is :delete(_),
      () => store.saga.scene(scene.id),
      agreed => attempt(store.book, scene_edit, agreed),
    )

    if is_made { await on.close() }
  }

  // A click outside would lose a half-filled form, so this kind of dialog ignores one.
  <dialog.AlertDialog class="roomy" aria-label="Scene" on.close={on.close()}>
    <form on.submit={await save()}>
      <h2>
        if @is_new { "A new scene" } else { "Edit this scene" }
      </h2>
      <div class="title-fields">
        <label>"Title" <input autofocus value={edit @title}/></label>
        <label>"Chapter" <input inputmode="numeric" value={edit @chapter}/></label>
      </div>
      if @chapter is none {
        <p class="danger">"A chapter is a whole number, such as 3."</p>
      }
      <label>
        "What happens"
        <textarea
          placeholder="If you use names, they'll change when the scene is recast."
          value={edit @summary}
        ></textarea>
      </label>
      <SceneFields titles={store.original_titles} draft={edit @draft}/>
      if store.saga.scene(scene.id) != @opened_with { <StaleWarning/> }
      <div class="row">
        if not @is_new {
          <button type="button" class="danger" on.click={await make(:delete(scene.id))}>
            "Delete the scene"
          </button>
        }
        <button type="button" class="end" on.click={on.close()}>"Cancel"</button>
        <button class="primary" disabled={@title.is_blank() or @chapter is none}>"Save"</button>
      </div>
    </form>
  </dialog.AlertDialog>
}
