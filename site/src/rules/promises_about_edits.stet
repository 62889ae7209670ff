// What's so after `amended`. In each lemma, `steps` is the timeline before the call, and `story` is
// the saga with the writer's own scenes in it.
import ./answering { has_answer, is_acceptable, is_acceptable_edit, is_correction, is_revision }
import ./choices {
  Choice, differ_only_in_notes, differ_only_in_summaries, notes_change_only_summaries,
}
import ./facts { Fact, SceneId, Topic }
import ./promises_about_answers { one_step_is_due, revising_leaves_earlier_scenes_alone }
import ./saga { Saga, has_distinct_ids }
import ./scenes { Scene, established, requires, told }
import ./steps { Step, is_behind, is_source, relies }
import ./timeline { fits, is_due, is_timeline, surviving, waits }
import ./what_if { WhatIf, keeps_all_but }

// An edit is accepted exactly when it would be as a first answer, once the old one was taken back.
pub proof fn an_edit_is_judged_as_a_first_answer(
  story: Saga,
  what_if: WhatIf,
  steps: [Step],
  taken_back: WhatIf,
  reopened_steps: [Step],
  at: Int,
  choice: Choice,
) {
  require is_timeline(story, what_if, steps) and is_timeline(story, taken_back, reopened_steps)
  require has_distinct_ids(story) and 0 <= at < steps.size
  require is_revision(story, what_if, steps, taken_back, story.scenes[at].id)
  require not taken_back.answers.has(story.scenes[at].id)

  claim is_acceptable_edit(story, steps, story.scenes[at].id, choice)
    == is_acceptable(story, reopened_steps, story.scenes[at].id, choice)

  revising_leaves_earlier_scenes_alone(story, what_if, steps, taken_back, reopened_steps, at)
}

// Changing only the words of a note changes no scene's fate. Every other scene is told as it was.
pub proof fn a_correction_changes_no_fate(
  story: Saga,
  what_if: WhatIf,
  steps: [Step],
  edited: WhatIf,
  edited_steps: [Step],
  at: Int,
  choice: Choice,
) {
  require is_timeline(story, what_if, steps) and is_timeline(story, edited, edited_steps)
  require has_distinct_ids(story) and 0 <= at < steps.size
  require is_correction(story, steps, story.scenes[at].id, choice)
  require has_answer(story, steps, edited, story.scenes[at].id, choice)
  require keeps_all_but(what_if, edited, story.scenes[at].id)

  claim edited_steps[at].fate == :settled(choice)
  claim every other in 0..steps.size { other == at or edited_steps[other] == steps[other] }

  corrections_agree(story, what_if, steps, edited, edited_steps, at, choice, steps.size)
}

proof fn corrections_agree(
  story: Saga,
  what_if: WhatIf,
  steps: [Step],
  edited: WhatIf,
  edited_steps: [Step],
  at: Int,
  choice: Choice,
  count: Int,
) {
  require is_timeline(story, what_if, steps) and is_timeline(story, edited, edited_steps)
  require has_distinct_ids(story) and 0 <= at < steps.size and 0 <= count <= steps.size
  require steps[at].fate is :settled(given) and differ_only_in_notes(given, choice)
  require has_answer(story, steps, edited, story.scenes[at].id, choice)
  require keeps_all_but(what_if, edited, story.scenes[at].id)

  claim every other in 0..count { other == at or edited_steps[other] == steps[other] }
  claim if at < count {
    edited_steps[at].fate == :settled(choice) and look_alike(steps[at], edited_steps[at])
  }

  if count == 0 { return }
  last = count - 1
  corrections_agree(story, what_if, steps, edited, edited_steps, at, choice, last)
  (before, edited_before) = (steps[..last], edited_steps[..last])
  alike_steps_tell_the_same(story.opening, before, edited_before)
  alike_steps_are_relied_on_alike(before, edited_before)
  history = told(story.opening, surviving(before))
  prove is_due(before, history, what_if, steps[last])
  prove is_due(edited_before, history, edited, edited_steps[last])
  if last == at {
    prove edited_before == before
    the_corrected_step_is_due(before, history, what_if, steps[at], edited, edited_steps[at], choice)
  } else {
    another_step_is_due(
      before,
      history,
      what_if,
      steps[last],
      edited_before,
      edited,
      edited_steps[last],
    )
  }
}

// No later scene could tell these apart.
spec fn look_alike(first: Step, second: Step) -> Bool {
  first.original == second.original
    and first.is_own == second.is_own
    and first.relies_on == second.relies_on
    and (first.fate == second.fate or (first.fate is :settled(_) and second.fate is :settled(_)))
    and differ_only_in_summaries(first.told, second.told)
}

spec fn are_relied_on_alike(first: [Step], second: [Step]) -> Bool {
  every scene: Scene {
    waits(first, scene) == waits(second, scene)
      and every id: SceneId { relies(first, scene, id) == relies(second, scene, id) }
  }
}

proof fn alike_steps_tell_the_same(opening: [Fact], first: [Step], second: [Step]) {
  require first.size == second.size
    and every at in 0..first.size { look_alike(first[at], second[at]) }

  claim told(opening, surviving(first)) == told(opening, surviving(second))

  if first.is_empty() { return }
  last = first.size - 1
  alike_steps_tell_the_same(opening, first[..last], second[..last])
  flat_map_same(first[last].told, it => established(it), second[last].told, it => established(it))
}

proof fn alike_steps_are_relied_on_alike(first: [Step], second: [Step]) {
  require first.size == second.size
    and every at in 0..first.size { look_alike(first[at], second[at]) }

  claim are_relied_on_alike(first, second)

  prove every at in 0..first.size {
    every topic: Topic {
      first[at].decides(topic) == second[at].decides(topic)
        and first[at].matters_to(topic) == second[at].matters_to(topic)
    }
  }

  prove every at in 0..first.size {
    every topic: Topic { is_source(first, at, topic) == is_source(second, at, topic) }
  }
}

proof fn the_corrected_step_is_due(
  before: [Step],
  history: [Fact],
  what_if: WhatIf,
  step: Step,
  edited: WhatIf,
  edited_step: Step,
  choice: Choice,
) {
  require history.size <= Size.max_items() and step.original == edited_step.original
  require is_due(before, history, what_if, step) and is_due(before, history, edited, edited_step)
  require edited.change == what_if.change and edited.own == what_if.own
  require step.fate is :settled(given) and differ_only_in_notes(given, choice)
  require edited.answers.get(step.original.id) is some(answer)
    and answer.choice == choice
    and fits(answer, before, history, step.original)

  claim edited_step.fate == :settled(choice) and look_alike(step, edited_step)

  :settled(given) = step.fate else return
  prove edited_step.fate == :settled(choice)
  notes_change_only_summaries(given, choice, step.original)
  summaries_are_not_relied_on(before, step.told, edited_step.told)
  prove every id: SceneId { step.relies_on.has(id) == edited_step.relies_on.has(id) }
  same_members_sorted(step.relies_on, edited_step.relies_on, (a, b) => a < b)
}

proof fn summaries_are_not_relied_on(before: [Step], was: [Scene], now: [Scene]) {
  require differ_only_in_summaries(was, now)

  claim every id: SceneId {
    (any scene in was { relies(before, scene, id) })
      == any scene in now { relies(before, scene, id) }
  }
}

proof fn another_step_is_due(
  before: [Step],
  history: [Fact],
  what_if: WhatIf,
  step: Step,
  edited_before: [Step],
  edited: WhatIf,
  edited_step: Step,
) {
  require history.size <= Size.max_items() and are_relied_on_alike(before, edited_before)
  require is_due(before, history, what_if, step)
  require is_due(edited_before, history, edited, edited_step)
  require edited.change == what_if.change and edited.own == what_if.own
  require step.original == edited_step.original
  require edited.answers.get(step.original.id) == what_if.answers.get(step.original.id)

  claim edited_step == step

  prove is_due(before, history, what_if, edited_step)

  one_step_is_due(before, history, what_if, step, what_if, edited_step)
}
