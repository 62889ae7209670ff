// Deciding whether a choice settles a scene.
import ./choices { Choice }
import ./facts { Fact, Name, SceneId }
import ./saga { Saga }
import ./scenes { first_doubts }
import ./steps { reliance }
import ./timeline { follow, revised_history }
import ./what_if { Answer, WhatIf }

pub type Refusal =
  | not_asked
  | two_parts(person: Name)
  | lacks(need: Fact)
  | unsettled(scene: SceneId)  // The choice draws on a scene that's still open.

// The what-if once this choice is its answer about the scene.
pub fn answered(saga: Saga, what_if: WhatIf, scene: SceneId, choice: Choice) -> WhatIf
    fails Refusal {
  steps = follow(saga, what_if)
  at = saga.position(scene) else fail Refusal.not_asked
  if steps[at].fate is not :in_doubt { fail Refusal.not_asked }

  (before, original) = (steps[..at], steps[at].original)
  if choice.doubled_up(original) is some(person) { fail Refusal.two_parts(person) }

  revised = choice.scenes(original)
  if first_doubts(revised_history(saga, before), revised).first() is some(need) {
    fail Refusal.lacks(need)
  }

  relied_on = reliance(before, [original] + revised)
  if before.first_where(step => step.is_open() and relied_on.has(step.original.id)) is some(open) {
    fail Refusal.unsettled(open.original.id)
  }

  var updated = what_if
  updated.record(steps, scene, Answer { choice, relied_on })
  updated
}
