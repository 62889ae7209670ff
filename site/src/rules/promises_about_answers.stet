// The third rule in SPEC.md, and what else is so after `answered` or `reopened`. In each lemma,
// `steps` is the timeline before the call, and `revised_steps` is the one after it. `story` is
// the saga with the writer's own scenes in it, which those calls leave as they are.
import ./answering { has_answer, is_acceptable, is_acceptable_edit, is_revision }
import ./choices { Choice }
import ./facts { Fact, SceneId }
import ./saga { Saga, has_distinct_ids }
import ./scenes { established, told }
import ./steps { Step, is_behind, is_reliance, is_source, reliance_is_unique }
import ./timeline { is_due, is_timeline, surviving }
import ./what_if { WhatIf, is_revised }

// Revising an answer reopens every scene that relied on it. The page revises one only by
// `reopened`, `answered` or `amended`. Each claims `is_revised`, as a part of `is_revision`, unless
// it only corrects notes.
pub proof fn revising_reopens(
  story: Saga,
  what_if: WhatIf,
  steps: [Step],
  revised: WhatIf,
  revised_steps: [Step],
  scene: SceneId,
) {
  require is_timeline(story, what_if, steps) and is_timeline(story, revised, revised_steps)
  require is_revised(revised, steps, scene)

  claim every at in 0..steps.size {
    if steps[at].relies_on.has(scene) and steps[at].original.id != scene {
      revised_steps[at].fate is not :settled(_)
    }
  }
}

// Nor does a scene stand as written on the strength of a question that's open, as one is once its
// answer has been taken back. Whatever relies on it waits for the new answer.
pub proof fn nothing_stands_on_an_open_question(
  story: Saga,
  what_if: WhatIf,
  steps: [Step],
  at: Int,
  open: Int,
) {
  require is_timeline(story, what_if, steps) and 0 <= open < at < steps.size
  require steps[open].is_open() and steps[at].relies_on.has(story.scenes[open].id)

  claim steps[at].fate is :waiting | :altered
}

// The same rule from the side of the harm: if a scene got something from what a decision put in the
// story, from a scene of the writer's, or from one that relied on either, then it relies on that.
pub proof fn a_scene_relies_on_its_provider(
  story: Saga,
  what_if: WhatIf,
  steps: [Step],
  at: Int,
  provider: Int,
  need: Fact,
) {
  require is_timeline(story, what_if, steps) and 0 <= provider < at < steps.size
  require story.scenes[at].needs.has(need)
    or (steps[at].fate is :settled(_) and any scene in steps[at].told { scene.needs.has(need) })
  require any scene in steps[provider].told { established(scene).has(need) }
  require every since in provider + 1..at {
    every scene in steps[since].told {
      every fact in established(scene) { fact.topic() != need.topic() }
    }
  }

  claim (steps[provider].fate is :as_written and not what_if.is_own(story.scenes[provider].id))
    or steps[at].relies_on.has(story.scenes[provider].id)
  claim every id in steps[provider].relies_on { steps[at].relies_on.has(id) }

  (before, step) = (steps[..at], steps[at])
  prove is_source(before, provider, need.topic())
  needing = [step.original] + if step.fate is :settled(_) { step.told } else { [] }
  prove is_reliance(step.relies_on, before, needing)
  prove every id: SceneId {
    if is_behind(before, need.topic(), id) { step.relies_on.has(id) }
  }
}

// An answer that `answered` accepts, or that `amended` takes as a revision, settles its scene as
// the writer chose.
pub proof fn an_answer_settles_its_scene(
  story: Saga,
  what_if: WhatIf,
  steps: [Step],
  revised: WhatIf,
  revised_steps: [Step],
  at: Int,
  choice: Choice,
) {
  require is_timeline(story, what_if, steps) and is_timeline(story, revised, revised_steps)
  require has_distinct_ids(story) and 0 <= at < steps.size
  require is_acceptable(story, steps, story.scenes[at].id, choice)
    or is_acceptable_edit(story, steps, story.scenes[at].id, choice)
  require has_answer(story, steps, revised, story.scenes[at].id, choice)
  require is_revision(story, what_if, steps, revised, story.scenes[at].id)

  claim revised_steps[at].fate == :settled(choice)

  revising_leaves_earlier_scenes_alone(story, what_if, steps, revised, revised_steps, at)
}

// Once `reopened` has taken an answer back, its scene is asked about again.
pub proof fn a_reopened_scene_is_asked_about(
  story: Saga,
  what_if: WhatIf,
  steps: [Step],
  revised: WhatIf,
  revised_steps: [Step],
  at: Int,
) {
  require is_timeline(story, what_if, steps) and is_timeline(story, revised, revised_steps)
  require has_distinct_ids(story) and 0 <= at < steps.size and steps[at].fate is :settled(_)
  require is_revision(story, what_if, steps, revised, story.scenes[at].id)
  require not revised.answers.has(story.scenes[at].id)

  claim revised_steps[at].fate is :in_doubt

  revising_leaves_earlier_scenes_alone(story, what_if, steps, revised, revised_steps, at)
}

pub proof fn revising_leaves_earlier_scenes_alone(
  story: Saga,
  what_if: WhatIf,
  steps: [Step],
  revised: WhatIf,
  revised_steps: [Step],
  at: Int,
) {
  require is_timeline(story, what_if, steps) and is_timeline(story, revised, revised_steps)
  require has_distinct_ids(story) and 0 <= at < steps.size
  require is_revision(story, what_if, steps, revised, story.scenes[at].id)

  claim revised_steps[..at] == steps[..at]

  prove every earlier in 0..at { not steps[earlier].relies_on.has(story.scenes[at].id) } by {
    reliance_looks_back(story, what_if, steps, earlier, story.scenes[at].id)
  }

  same_answers_agree(story, what_if, steps, story, revised, revised_steps, at)
}

// What becomes of each scene depends on no kept note.
pub proof fn kept_notes_decide_nothing(
  story: Saga,
  what_if: WhatIf,
  steps: [Step],
  other: WhatIf,
  other_steps: [Step],
) {
  require is_timeline(story, what_if, steps) and is_timeline(story, other, other_steps)
  require identical(other, WhatIf { ..what_if, notes: other.notes })

  claim other_steps == steps

  same_answers_agree(story, what_if, steps, story, other, other_steps, steps.size)
}

// A scene of the writer's changes nothing that comes before it. The two what-ifs differ only in
// that scene, wherever each has it, and in the answers that editing or deleting it discards.
pub proof fn her_scene_changes_nothing_before_it(
  story: Saga,
  what_if: WhatIf,
  steps: [Step],
  other_story: Saga,
  other: WhatIf,
  other_steps: [Step],
  scene: SceneId,
  count: Int,
) {
  require is_timeline(story, what_if, steps) and is_timeline(other_story, other, other_steps)
  require other.change == what_if.change and begin_alike(story, other_story, count)
  require every at in 0..count { story.scenes[at].id != scene }
  require every id: SceneId {
    id == scene
      or (other.is_own(id) == what_if.is_own(id)
        and (other.answers.get(id) == what_if.answers.get(id)
          or (not other.answers.has(id)
            and what_if.answers.get(id) is some(answer)
            and answer.relied_on.has(scene))))
  }

  claim other_steps[..count] == steps[..count]

  prove every earlier in 0..count { not steps[earlier].relies_on.has(scene) } by {
    reliance_looks_back(story, what_if, steps, earlier, scene)
  }

  same_answers_agree(story, what_if, steps, other_story, other, other_steps, count)
}

spec fn begin_alike(first: Saga, second: Saga, count: Int) -> Bool {
  first.opening == second.opening
    and 0 <= count <= min(first.scenes.size, second.scenes.size)
    and every at in 0..count { first.scenes[at] == second.scenes[at] }
}

pub proof fn reliance_looks_back(
  story: Saga,
  what_if: WhatIf,
  steps: [Step],
  count: Int,
  id: SceneId,
) {
  require is_timeline(story, what_if, steps) and 0 <= count < steps.size
  require every at in 0..count { story.scenes[at].id != id }

  claim every at in 0..=count { not steps[at].relies_on.has(id) }

  if count > 0 { reliance_looks_back(story, what_if, steps, count - 1, id) }
}

// For this step, the second what-if has the first one's answer, or none if that isn't in force.
spec fn is_answered_alike(first: WhatIf, second: WhatIf, step: Step) -> Bool {
  answer = second.answers.get(step.original.id)
  first.change == second.change
    and first.is_own(step.original.id) == second.is_own(step.original.id)
    and (answer == first.answers.get(step.original.id)
      or (answer is none and step.fate is not :settled(_)))
}

proof fn same_answers_agree(
  story: Saga,
  what_if: WhatIf,
  steps: [Step],
  other_story: Saga,
  other: WhatIf,
  other_steps: [Step],
  count: Int,
) {
  require is_timeline(story, what_if, steps) and is_timeline(other_story, other, other_steps)
  require begin_alike(story, other_story, count)
  require 0 <= count <= steps.size
    and every at in 0..count { is_answered_alike(what_if, other, steps[at]) }

  claim other_steps[..count] == steps[..count]

  if count == 0 { return }
  same_answers_agree(story, what_if, steps, other_story, other, other_steps, count - 1)
  before = steps[..count - 1]
  one_step_is_due(
    before,
    told(story.opening, surviving(before)),
    what_if,
    steps[count - 1],
    other,
    other_steps[count - 1],
  )
}

pub proof fn one_step_is_due(
  before: [Step],
  history: [Fact],
  what_if: WhatIf,
  step: Step,
  other: WhatIf,
  other_step: Step,
) {
  require history.size <= Size.max_items()
  require is_due(before, history, what_if, step) and is_due(before, history, other, other_step)
  require step.original == other_step.original and is_answered_alike(what_if, other, step)

  claim other_step == step

  reliance_is_unique(step.relies_on, other_step.relies_on, before, [step.original])
}
