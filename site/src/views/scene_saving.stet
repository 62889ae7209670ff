// Saving or deleting a scene, the story's or the writer's, and asking first if answers would go.
import widgets/dialog
import ../rules/scene_edits { Attempt, Loss }
import ../rules/scenes { Scene }
import ../rules/wording { loss_lines }
import ../store

// Returns whether the edit was made. If it wasn't, the form stays open. `stored` gives the scene as
// the notebook now has it, and `attempt` is given the losses that she has agreed to, and returns
// none if the edit is refused.
pub fn edit_with_consent(
  is_deleting: Bool,
  stored: fn() -> Scene?,
  attempt: fn([Loss]) -> Attempt?,
) -> Bool {
  seen = stored()
  var agreed = List<Loss>()

  // Another tab may save while the question is open, so each yes is followed by a fresh attempt.
  loop {
    store.catch_up()

    // The form warns of this, but the question may have hidden the warning.
    if stored() != seen { return false }

    match attempt(agreed) else return false {
      :made(edited) => return store.change(book => book = copy edited)
      :question(lost) => {
        is_again = not agreed.is_empty()
        if not await may_discard(lost, is_deleting, is_again) { return false }
        agreed = lost
      }
    }
  }
}

fn may_discard(lost: [Loss], is_deleting: Bool, is_again: Bool) -> Bool {
  deed = if is_deleting { "Delete" } else { "Save" }
  var lines = loss_lines(store.book, lost)
  if is_again {
    lines.insert(0, "Another tab has changed the answers since you were asked.")
  }

  await dialog.confirm(
    "{deed} this scene, and discard answers?",
    detail: lines.join("\n\n"),
    accept: "{deed} and discard",
    decline: "Go back",
    is_destructive: true,
  )
}
