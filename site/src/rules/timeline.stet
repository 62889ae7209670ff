// Following a change through the story, one scene at a time. The timeline is never stored. It's
// worked out afresh from the story and the answers, and an answer that no longer fits is ignored.
import ./choices { Choice }
import ./facts { Fact, SceneId, stands }
import ./saga { Saga }
import ./scenes { Scene, can_happen, first_doubts, history_after, is_sound, requires, told }
import ./steps { Fate, Step, covers, reliance }
import ./what_if { Answer, WhatIf }

pub fn follow(saga: Saga, what_if: WhatIf) -> List<Step> {
  var steps = List<Step>(), history = copy saga.opening
  for scene in saga.scenes {
    step = next_step(steps, history, scene, what_if)
    history.append(step.told.flat_map(it => it.results()))
    steps.push(step)
  }

  steps
}

fn next_step(before: [Step], history: [Fact], original: Scene, what_if: WhatIf) -> Step {
  left_out = Step {
    original,
    fate: :in_doubt,
    told: [],
    doubts: original.doubts(history),
    relies_on: reliance(before, [original]),
  }

  if original.id == what_if.change.scene {
    altered = what_if.change.twist.scenes(original, history)
    is_possible = first_doubts(history, altered).is_empty()
    return Step { ..left_out, fate: :altered, told: if is_possible { altered } else { [] } }
  }

  if left_out.doubts.is_empty() {
    return Step { ..left_out, fate: :as_written, told: [original] }
  }

  if any_is_open(before, left_out.relies_on) { return Step { ..left_out, fate: :waiting } }

  answer = what_if.answers.get(original.id) else return left_out
  revised = answer.choice.scenes(original)
  relies_on = reliance(before, [original] + revised)
  still_fits = relies_on == answer.relied_on
    and not any_is_open(before, relies_on)
    and first_doubts(history, revised).is_empty()
  if not still_fits { return left_out }
  Step { ..left_out, fate: :settled(answer.choice), told: revised, relies_on }
}

fn any_is_open(steps: [Step], ids: [SceneId]) -> Bool {
  steps.any(step => step.is_open() and ids.has(step.original.id))
}

pub fn revised_history(saga: Saga, steps: [Step]) -> List<Fact> {
  history_after(saga.opening, steps.flat_map(step => step.told))
}
