// Facts about any timeline, which several of the files of promises use in their proofs.
import ./facts { Fact, SceneId }
import ./saga { Saga }
import ./scenes { told }
import ./steps { Step, reliance_is_unique }
import ./timeline { is_due, is_timeline, surviving }
import ./what_if { WhatIf }

pub spec fn begin_alike(first: Saga, second: Saga, count: Int) -> Bool {
  first.opening == second.opening
    and 0 <= count <= min(first.scenes.size, second.scenes.size)
    and every at in 0..count { first.scenes[at] == second.scenes[at] }
}

// A scene relies only on those that come before it.
pub proof fn reliance_looks_back(
  story: Saga,
  what_if: WhatIf,
  timeline: [Step],
  count: Int,
  id: SceneId,
) {
  require is_timeline(story, what_if, timeline) and 0 <= count < timeline.size
  require every at in 0..count { story.scenes[at].id != id }

  claim every at in 0..=count { not timeline[at].relies_on.has(id) }

  if count > 0 { reliance_looks_back(story, what_if, timeline, count - 1, id) }
}

// For this step, the second what-if has the first one's answer, or none if that isn't in force.
spec fn is_answered_alike(first: WhatIf, second: WhatIf, step: Step) -> Bool {
  answer = second.answers.get(step.original.id)
  first.change == second.change
    and first.is_own(step.original.id) == second.is_own(step.original.id)
    and (answer == first.answers.get(step.original.id)
      or (answer is none and step.fate is not :settled(_)))
}

// Two timelines agree for as long as their stories and their answers do.
pub proof fn same_answers_agree(
  story: Saga,
  what_if: WhatIf,
  timeline: [Step],
  other_story: Saga,
  other: WhatIf,
  other_timeline: [Step],
  count: Int,
) {
  require is_timeline(story, what_if, timeline) and is_timeline(other_story, other, other_timeline)
  require begin_alike(story, other_story, count)
  require 0 <= count <= timeline.size
    and every at in 0..count { is_answered_alike(what_if, other, timeline[at]) }

  claim other_timeline[..count] == timeline[..count]

  if count == 0 { return }
  same_answers_agree(story, what_if, timeline, other_story, other, other_timeline, count - 1)
  before = timeline[..count - 1]
  one_step_is_due(
    before,
    told(story.opening, surviving(before)),
    what_if,
    timeline[count - 1],
    other,
    other_timeline[count - 1],
  )
}

// What comes before a scene, and its answer, leave just one step that it can have.
pub proof fn one_step_is_due(
  before: [Step],
  history: [Fact],
  what_if: WhatIf,
  step: Step,
  other: WhatIf,
  other_step: Step,
) {
  require history.size <= Size.max_items()
  require is_due(before, history, what_if, step) and is_due(before, history, other, other_step)
  require step.original == other_step.original and is_answered_alike(what_if, other, step)

  claim other_step == step

  reliance_is_unique(step.relies_on, other_step.relies_on, before, [step.original])
}
