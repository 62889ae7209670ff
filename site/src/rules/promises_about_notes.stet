// The words of a note decide nothing, whether it's only kept or is corrected in an answer. In each
// lemma, `story` is the saga with the writer's own scenes in it.
import ./answering { has_answer, is_correction }
import ./choices {
  Choice, differ_only_in_notes, differ_only_in_summaries, notes_change_only_summaries,
}
import ./facts { Fact, SceneId, Topic }
import ./saga { Saga, has_distinct_ids }
import ./scenes { Scene, established, requires, told }
import ./steps { Step, is_behind, is_source, relies }
import ./timeline { fits, is_due, is_timeline, surviving, waits }
import ./timeline_lemmas { one_step_is_due, same_answers_agree }
import ./what_if { WhatIf, keeps_all_but }

// What becomes of each scene depends on no kept note.
pub proof fn kept_notes_decide_nothing(
  story: Saga,
  what_if: WhatIf,
  timeline: [Step],
  other: WhatIf,
  other_timeline: [Step],
) {
  require is_timeline(story, what_if, timeline) and is_timeline(story, other, other_timeline)
  require identical(other, WhatIf { ..what_if, notes: other.notes })

  claim other_timeline == timeline

  same_answers_agree(story, what_if, timeline, story, other, other_timeline, timeline.size)
}

// Changing only the words of a note changes no scene's fate. Every other scene is told as it was.
// `timeline` is from before the call to `amended`.
pub proof fn a_correction_changes_no_fate(
  story: Saga,
  what_if: WhatIf,
  timeline: [Step],
  corrected: WhatIf,
  corrected_timeline: [Step],
  at: Int,
  choice: Choice,
) {
  require is_timeline(story, what_if, timeline)
    and is_timeline(story, corrected, corrected_timeline)
  require has_distinct_ids(story) and 0 <= at < timeline.size
  require is_correction(story, timeline, story.scenes[at].id, choice)
  require has_answer(story, timeline, corrected, story.scenes[at].id, choice)
  require keeps_all_but(what_if, corrected, story.scenes[at].id)

  claim corrected_timeline[at].fate == :settled(choice)
  claim every other in 0..timeline.size {
    other == at or corrected_timeline[other] == timeline[other]
  }

  corrections_agree(
    story, what_if, timeline, corrected, corrected_timeline, at, choice, timeline.size,
  )
}

proof fn corrections_agree(
  story: Saga,
  what_if: WhatIf,
  timeline: [Step],
  corrected: WhatIf,
  corrected_timeline: [Step],
  at: Int,
  choice: Choice,
  count: Int,
) {
  require is_timeline(story, what_if, timeline)
    and is_timeline(story, corrected, corrected_timeline)
  require has_distinct_ids(story) and 0 <= at < timeline.size and 0 <= count <= timeline.size
  require timeline[at].fate is :settled(given) and differ_only_in_notes(given, choice)
  require has_answer(story, timeline, corrected, story.scenes[at].id, choice)
  require keeps_all_but(what_if, corrected, story.scenes[at].id)

  claim every other in 0..count { other == at or corrected_timeline[other] == timeline[other] }
  claim if at < count {
    corrected_timeline[at].fate == :settled(choice)
      and look_alike(timeline[at], corrected_timeline[at])
  }

  if count == 0 { return }
  last = count - 1
  corrections_agree(story, what_if, timeline, corrected, corrected_timeline, at, choice, last)
  (before, corrected_before) = (timeline[..last], corrected_timeline[..last])
  alike_steps_tell_the_same(story.opening, before, corrected_before)
  alike_steps_are_relied_on_alike(before, corrected_before)
  history = told(story.opening, surviving(before))
  prove is_due(before, history, what_if, timeline[last])
  prove is_due(corrected_before, history, corrected, corrected_timeline[last])
  if last == at {
    prove corrected_before == before
    the_corrected_step_is_due(
      before,
      history,
      what_if,
      timeline[at],
      corrected,
      corrected_timeline[at],
      choice,
    )
  } else {
    another_step_is_due(
      before,
      history,
      what_if,
      timeline[last],
      corrected_before,
      corrected,
      corrected_timeline[last],
    )
  }
}

// No later scene could tell these apart.
spec fn look_alike(first: Step, second: Step) -> Bool {
  first.original == second.original
    and first.is_own == second.is_own
    and first.relies_on == second.relies_on
    and (first.fate == second.fate or (first.fate is :settled(_) and second.fate is :settled(_)))
    and differ_only_in_summaries(first.told, second.told)
}

spec fn are_relied_on_alike(first: [Step], second: [Step]) -> Bool {
  every scene: Scene {
    waits(first, scene) == waits(second, scene)
      and every id: SceneId { relies(first, scene, id) == relies(second, scene, id) }
  }
}

proof fn alike_steps_tell_the_same(opening: [Fact], first: [Step], second: [Step]) {
  require first.size == second.size
    and every at in 0..first.size { look_alike(first[at], second[at]) }

  claim told(opening, surviving(first)) == told(opening, surviving(second))

  if first.is_empty() { return }
  last = first.size - 1
  alike_steps_tell_the_same(opening, first[..last], second[..last])
  flat_map_same(first[last].told, it => established(it), second[last].told, it => established(it))
}

proof fn alike_steps_are_relied_on_alike(first: [Step], second: [Step]) {
  require first.size == second.size
    and every at in 0..first.size { look_alike(first[at], second[at]) }

  claim are_relied_on_alike(first, second)

  prove every at in 0..first.size {
    every topic: Topic {
      first[at].decides(topic) == second[at].decides(topic)
        and first[at].matters_to(topic) == second[at].matters_to(topic)
    }
  }

  prove every at in 0..first.size {
    every topic: Topic { is_source(first, at, topic) == is_source(second, at, topic) }
  }
}

proof fn the_corrected_step_is_due(
  before: [Step],
  history: [Fact],
  what_if: WhatIf,
  step: Step,
  corrected: WhatIf,
  corrected_step: Step,
  choice: Choice,
) {
  require history.size <= Size.max_items() and step.original == corrected_step.original
  require is_due(before, history, what_if, step)
    and is_due(before, history, corrected, corrected_step)
  require corrected.change == what_if.change and corrected.own == what_if.own
  require step.fate is :settled(given) and differ_only_in_notes(given, choice)
  require corrected.answers.get(step.original.id) is some(answer)
    and answer.choice == choice
    and fits(answer, before, history, step.original)

  claim corrected_step.fate == :settled(choice) and look_alike(step, corrected_step)

  :settled(given) = step.fate else return
  prove corrected_step.fate == :settled(choice)
  notes_change_only_summaries(given, choice, step.original)
  summaries_are_not_relied_on(before, step.told, corrected_step.told)
  prove every id: SceneId { step.relies_on.has(id) == corrected_step.relies_on.has(id) }
  same_members_sorted(step.relies_on, corrected_step.relies_on, (a, b) => a < b)
}

proof fn summaries_are_not_relied_on(before: [Step], was: [Scene], now: [Scene]) {
  require differ_only_in_summaries(was, now)

  claim every id: SceneId {
    (any scene in was { relies(before, scene, id) })
      == any scene in now { relies(before, scene, id) }
  }
}

proof fn another_step_is_due(
  before: [Step],
  history: [Fact],
  what_if: WhatIf,
  step: Step,
  corrected_before: [Step],
  corrected: WhatIf,
  corrected_step: Step,
) {
  require history.size <= Size.max_items() and are_relied_on_alike(before, corrected_before)
  require is_due(before, history, what_if, step)
  require is_due(corrected_before, history, corrected, corrected_step)
  require corrected.change == what_if.change and corrected.own == what_if.own
  require step.original == corrected_step.original
  require corrected.answers.get(step.original.id) == what_if.answers.get(step.original.id)

  claim corrected_step == step

  prove is_due(before, history, what_if, corrected_step)

  one_step_is_due(before, history, what_if, step, what_if, corrected_step)
}
