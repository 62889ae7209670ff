// The question that comes before saving or deleting a scene discards any answers.
import widgets/dialog
import ../rules/scene_edits { Loss }
import ../rules/wording { loss_lines }
import ../store

pub fn may_discard(lost: [Loss], is_deleting: Bool, is_again: Bool) -> Bool {
  deed = if is_deleting { "Delete" } else { "Save" }
  var lines = loss_lines(store.book, lost)
  if is_again {
    lines.insert(0, "Another tab has changed the answers since you were asked.")
  }

  await dialog.confirm(
    "{deed} this scene, and discard answers?",
    detail: lines.join("\n\n"),
    accept: "{deed} and discard",
    decline: "Go back",
    is_destructive: true,
  )
}
