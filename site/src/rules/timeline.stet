// Following a change through the story, one scene at a time. The timeline is never stored. It's
// worked out afresh from the story and the answers, and an answer that no longer fits is ignored.
import ./choices { Choice }
import ./facts { Fact, SceneId, stands }
import ./saga { Saga }
import ./scenes { Scene, can_happen, first_doubts, history_after, is_sound, requires, told }
import ./steps { Fate, Step, is_reliance, reliance }
import ./what_if { Answer, WhatIf }

pub spec fn surviving(steps: [Step]) -> [Scene] { steps.flat_map(step => step.told) }

// What a step has to be, given the steps before it and the history that they leave.
pub spec fn is_due(before: [Step], history: [Fact], what_if: WhatIf, step: Step) -> Bool {
  opaque
  is_changed_scene = step.original.id == what_if.change.scene
  is_sound(history, step.told)
    and (step.fate is :altered) == is_changed_scene
    and (step.fate is :as_written) == (not is_changed_scene and can_happen(history, step.original))
    and is_reliance(
      step.relies_on,
      before,
      [step.original] + if step.fate is :settled(_) { step.told } else { [] },
    )
    and match step.fate {
      :as_written => step.told == [step.original]
      :altered => true
      :in_doubt | :waiting => step.told.is_empty()
      :settled(choice) => what_if.answers.get(step.original.id)
        == Answer { choice, relied_on: step.relies_on }
    }
}

// promises.stet proves the page's three rules of any such timeline.
pub spec fn is_timeline(saga: Saga, what_if: WhatIf, steps: [Step]) -> Bool {
  steps.size == saga.scenes.size and begins_timeline(saga, what_if, steps)
}

pub spec fn begins_timeline(saga: Saga, what_if: WhatIf, steps: [Step]) -> Bool {
  steps.size <= saga.scenes.size and every at in 0..steps.size {
    steps[at].original == saga.scenes[at]
      and is_due(steps[..at], told(saga.opening, surviving(steps[..at])), what_if, steps[at])
  }
}

pub fn follow(saga: Saga, what_if: WhatIf) -> List<Step> {
  claim is_timeline(saga, what_if, result)

  var steps = List<Step>(), history = copy saga.opening
  for at, scene in saga.scenes {
    invariant steps.size == at and begins_timeline(saga, what_if, steps)
    invariant history == told(saga.opening, surviving(steps))

    step = next_step(steps, history, scene, what_if)
    history.append(step.told.flat_map(it => it.results()))
    steps.push(step)
  }

  steps
}

fn next_step(before: [Step], history: [Fact], original: Scene, what_if: WhatIf) -> Step {
  claim result.original == original and is_due(before, history, what_if, result)

  left_out = Step {
    original,
    fate: :in_doubt,
    told: [],
    doubts: original.doubts(history),
    relies_on: reliance(before, [original]),
  }

  if original.id == what_if.change.scene {
    altered = what_if.change.twist.scenes(original, history)
    is_possible = first_doubts(history, altered).is_empty()
    return Step { ..left_out, fate: :altered, told: if is_possible { altered } else { [] } }
  }

  if left_out.doubts.is_empty() {
    return Step { ..left_out, fate: :as_written, told: [original] }
  }

  if any_is_open(before, left_out.relies_on) { return Step { ..left_out, fate: :waiting } }

  answer = what_if.answers.get(original.id) else return left_out
  revised = answer.choice.scenes(original)
  relies_on = reliance(before, [original] + revised)
  still_fits = relies_on == answer.relied_on
    and not any_is_open(before, relies_on)
    and first_doubts(history, revised).is_empty()
  if not still_fits { return left_out }
  Step { ..left_out, fate: :settled(answer.choice), told: revised, relies_on }
}

fn any_is_open(steps: [Step], ids: [SceneId]) -> Bool {
  steps.any(step => step.is_open() and ids.has(step.original.id))
}

pub fn revised_history(saga: Saga, steps: [Step]) -> List<Fact> {
  history_after(saga.opening, steps.flat_map(step => step.told))
}
