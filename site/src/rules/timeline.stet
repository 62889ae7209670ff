// Following a change through the story, one scene at a time. The timeline is never stored. It's
// worked out afresh from the story and the answers, and an answer that no longer fits is ignored.
import ./choices { Choice }
import ./facts { Fact, SceneId, stands }
import ./saga { Saga }
import ./scenes { Scene, can_happen, first_doubts, history_after, is_sound, requires, told }
import ./steps { Fate, Step, is_reliance, reliance, reliance_is_unique, relies }
import ./what_if { Answer, WhatIf }

pub spec fn surviving(timeline: [Step]) -> [Scene] { timeline.flat_map(step => step.told) }

// What a step has to be, given the steps before it and the history that they leave.
pub spec fn is_due(before: [Step], history: [Fact], what_if: WhatIf, step: Step) -> Bool {
  opaque
  original = step.original
  is_changed = original.id == what_if.change.scene
  is_waiting = not is_changed and waits(before, original)
  is_askable = not is_changed and not is_waiting and not can_happen(history, original)
  answer = what_if.answers.get(original.id)
  is_answered = answer is some(given) and fits(given, before, history, original)
  step.is_own == what_if.is_own(original.id)
    and step.doubts == original.doubts(history)
    and is_sound(history, step.told)
    and is_reliance(
      step.relies_on,
      before,
      [original] + if step.fate is :settled(_) { step.told } else { [] },
    )
    and match step.fate {
      :as_written => not (is_changed or is_waiting or is_askable) and step.told == [original]
      :altered => is_changed
        and step.told == if_possible(history, what_if.change.twist.scenes(original, history))
      :waiting => is_waiting and step.told.is_empty()
      :in_doubt => is_askable and not is_answered and step.told.is_empty()
      :settled(choice) => is_askable
        and is_answered
        and answer == Answer { choice, relied_on: step.relies_on }
        and choice.scenes(original) returns _
        and step.told == choice.scenes(original)
    }
}

// The scene relies on an earlier one that hasn't been settled.
pub spec fn waits(before: [Step], scene: Scene) -> Bool {
  any step in before {
    step.fate is :in_doubt | :waiting and relies(before, scene, step.original.id)
  }
}

// The choice is a fair way to settle the scene.
pub spec fn is_workable(choice: Choice, before: [Step], history: [Fact], original: Scene) -> Bool {
  revised = choice.scenes(original)
  choice.doubled_up(original) is none
    and is_sound(history, revised)
    and every scene in revised { not waits(before, scene) }
}

// The answer still works, and relies on the same decisions as when it was given.
pub spec fn fits(answer: Answer, before: [Step], history: [Fact], original: Scene) -> Bool {
  is_workable(answer.choice, before, history, original)
    and is_reliance(answer.relied_on, before, [original] + answer.choice.scenes(original))
}

pub spec fn if_possible(history: [Fact], scenes: [Scene]) -> [Scene] {
  if is_sound(history, scenes) { scenes } else { [] }
}

// promises.stet and the files beside it prove the page's rules of any such timeline.
// Here and there, `story` is the saga with the writer's scenes in it.
pub spec fn is_timeline(story: Saga, what_if: WhatIf, timeline: [Step]) -> Bool {
  timeline.size == story.scenes.size and begins_timeline(story, what_if, timeline)
}

pub spec fn begins_timeline(story: Saga, what_if: WhatIf, timeline: [Step]) -> Bool {
  timeline.size <= story.scenes.size and every at in 0..timeline.size {
    history = told(story.opening, surviving(timeline[..at]))
    timeline[at].original == story.scenes[at]
      and history.size <= Size.max_items()  // Any real list is, and `is_due` passes it to code.
      and is_due(timeline[..at], history, what_if, timeline[at])
  }
}

pub fn follow(saga: Saga, what_if: WhatIf) -> List<Step> {
  claim is_timeline(what_if.story(saga), what_if, result)

  story = what_if.story(saga)
  var timeline = List<Step>(), history = copy story.opening
  for at, scene in story.scenes {
    invariant timeline.size == at and begins_timeline(story, what_if, timeline)
    invariant history == told(story.opening, surviving(timeline))

    step = next_step(timeline, history, scene, what_if)
    history.append(step.told.flat_map(it => it.results()))
    timeline.push(step)
  }

  timeline
}

fn next_step(before: [Step], history: [Fact], original: Scene, what_if: WhatIf) -> Step {
  claim result.original == original and is_due(before, history, what_if, result)

  left_out = Step {
    original,
    is_own: what_if.is_own(original.id),
    fate: :in_doubt,
    told: [],
    doubts: original.doubts(history),
    relies_on: reliance(before, [original]),
  }

  if original.id == what_if.change.scene {
    altered = what_if.change.twist.scenes(original, history)
    is_possible = first_doubts(history, altered).is_empty()
    return Step { ..left_out, fate: :altered, told: if is_possible { altered } else { [] } }
  }

  // It waits even if it lacks nothing, since that may only be because the open scene is left out.
  if any_is_open(before, left_out.relies_on) { return Step { ..left_out, fate: :waiting } }

  if left_out.doubts.is_empty() {
    return Step { ..left_out, fate: :as_written, told: [original] }
  }

  answer = what_if.answers.get(original.id) else return left_out
  revised = answer.choice.scenes(original)
  relies_on = reliance(before, [original] + revised)
  proof reliance_is_unique(relies_on, answer.relied_on, before, [original] + revised)
  still_fits = relies_on == answer.relied_on
    and answer.choice.doubled_up(original) is none
    and not any_is_open(before, relies_on)
    and first_doubts(history, revised).is_empty()
  if not still_fits { return left_out }
  Step { ..left_out, fate: :settled(answer.choice), told: revised, relies_on }
}

fn any_is_open(before: [Step], ids: [SceneId]) -> Bool {
  before.any(step => step.is_open() and ids.has(step.original.id))
}

pub fn revised_history(saga: Saga, timeline: [Step]) -> List<Fact> {
  history_after(saga.opening, timeline.flat_map(step => step.told))
}
