// The third rule in SPEC.md, and what else is so after `answered`, `amended` or `reopened`. In each
// lemma, `timeline` is from before the call, and `revised_timeline` from after it. `story` is the
// saga with the writer's own scenes in it, which those calls leave as they are.
import ./answering { has_answer, is_acceptable, is_acceptable_amendment, is_revision }
import ./choices { Choice }
import ./facts { Fact, SceneId }
import ./saga { Saga, has_distinct_ids }
import ./scenes { established }
import ./steps { Step, is_behind, is_reliance, is_source }
import ./timeline { is_timeline }
import ./timeline_lemmas { reliance_looks_back, same_answers_agree }
import ./what_if { WhatIf, is_revised }

// Revising an answer reopens every scene that relied on it. The page revises one only by
// `reopened`, `answered` or `amended`. Each claims `is_revised`, as a part of `is_revision`, unless
// it only corrects notes.
pub proof fn revising_reopens(
  story: Saga,
  what_if: WhatIf,
  timeline: [Step],
  revised: WhatIf,
  revised_timeline: [Step],
  scene: SceneId,
) {
  require is_timeline(story, what_if, timeline) and is_timeline(story, revised, revised_timeline)
  require is_revised(revised, timeline, scene)

  claim every at in 0..timeline.size {
    if timeline[at].relies_on.has(scene) and timeline[at].original.id != scene {
      revised_timeline[at].fate is not :settled(_)
    }
  }
}

// Nor does a scene stand as written on the strength of a question that's open, as one is once its
// answer has been taken back. Whatever relies on it waits for the new answer.
pub proof fn nothing_stands_on_an_open_question(
  story: Saga,
  what_if: WhatIf,
  timeline: [Step],
  at: Int,
  open: Int,
) {
  require is_timeline(story, what_if, timeline) and 0 <= open < at < timeline.size
  require timeline[open].is_open() and timeline[at].relies_on.has(story.scenes[open].id)

  claim timeline[at].fate is :waiting | :altered
}

// The same rule from the side of the harm: if a scene got something from what a decision put in the
// story, from a scene of the writer's, or from one that relied on either, then it relies on that.
pub proof fn a_scene_relies_on_its_provider(
  story: Saga,
  what_if: WhatIf,
  timeline: [Step],
  at: Int,
  provider: Int,
  need: Fact,
) {
  require is_timeline(story, what_if, timeline) and 0 <= provider < at < timeline.size
  require story.scenes[at].needs.has(need)
    or (timeline[at].fate is :settled(_)
      and any scene in timeline[at].told { scene.needs.has(need) })
  require any scene in timeline[provider].told { established(scene).has(need) }
  require every since in provider + 1..at {
    every scene in timeline[since].told {
      every fact in established(scene) { fact.topic() != need.topic() }
    }
  }

  claim (timeline[provider].fate is :as_written and not what_if.is_own(story.scenes[provider].id))
    or timeline[at].relies_on.has(story.scenes[provider].id)
  claim every id in timeline[provider].relies_on { timeline[at].relies_on.has(id) }

  (before, step) = (timeline[..at], timeline[at])
  prove is_source(before, provider, need.topic())
  needing = [step.original] + if step.fate is :settled(_) { step.told } else { [] }
  prove is_reliance(step.relies_on, before, needing)
  prove every id: SceneId {
    if is_behind(before, need.topic(), id) { step.relies_on.has(id) }
  }
}

// An answer that `answered` accepts, or that `amended` takes as a revision, settles its scene as
// the writer chose.
pub proof fn an_answer_settles_its_scene(
  story: Saga,
  what_if: WhatIf,
  timeline: [Step],
  revised: WhatIf,
  revised_timeline: [Step],
  at: Int,
  choice: Choice,
) {
  require is_timeline(story, what_if, timeline) and is_timeline(story, revised, revised_timeline)
  require has_distinct_ids(story) and 0 <= at < timeline.size
  require is_acceptable(story, timeline, story.scenes[at].id, choice)
    or is_acceptable_amendment(story, timeline, story.scenes[at].id, choice)
  require has_answer(story, timeline, revised, story.scenes[at].id, choice)
  require is_revision(story, what_if, timeline, revised, story.scenes[at].id)

  claim revised_timeline[at].fate == :settled(choice)

  revising_leaves_earlier_scenes_alone(story, what_if, timeline, revised, revised_timeline, at)
}

// Once `reopened` has taken an answer back, its scene is asked about again.
pub proof fn a_reopened_scene_is_asked_about(
  story: Saga,
  what_if: WhatIf,
  timeline: [Step],
  revised: WhatIf,
  revised_timeline: [Step],
  at: Int,
) {
  require is_timeline(story, what_if, timeline) and is_timeline(story, revised, revised_timeline)
  require has_distinct_ids(story) and 0 <= at < timeline.size and timeline[at].fate is :settled(_)
  require is_revision(story, what_if, timeline, revised, story.scenes[at].id)
  require not revised.answers.has(story.scenes[at].id)

  claim revised_timeline[at].fate is :in_doubt

  revising_leaves_earlier_scenes_alone(story, what_if, timeline, revised, revised_timeline, at)
}

// `amended` accepts exactly what `answered` would, once the old answer was taken back.
pub proof fn an_amendment_is_judged_as_a_first_answer(
  story: Saga,
  what_if: WhatIf,
  timeline: [Step],
  taken_back: WhatIf,
  reopened_timeline: [Step],
  at: Int,
  choice: Choice,
) {
  require is_timeline(story, what_if, timeline)
    and is_timeline(story, taken_back, reopened_timeline)
  require has_distinct_ids(story) and 0 <= at < timeline.size
  require is_revision(story, what_if, timeline, taken_back, story.scenes[at].id)
  require not taken_back.answers.has(story.scenes[at].id)

  claim is_acceptable_amendment(story, timeline, story.scenes[at].id, choice)
    == is_acceptable(story, reopened_timeline, story.scenes[at].id, choice)

  revising_leaves_earlier_scenes_alone(story, what_if, timeline, taken_back, reopened_timeline, at)
}

// Settling a scene, or taking its answer back, changes nothing that comes before it.
pub proof fn revising_leaves_earlier_scenes_alone(
  story: Saga,
  what_if: WhatIf,
  timeline: [Step],
  revised: WhatIf,
  revised_timeline: [Step],
  at: Int,
) {
  require is_timeline(story, what_if, timeline) and is_timeline(story, revised, revised_timeline)
  require has_distinct_ids(story) and 0 <= at < timeline.size
  require is_revision(story, what_if, timeline, revised, story.scenes[at].id)

  claim revised_timeline[..at] == timeline[..at]

  prove every earlier in 0..at { not timeline[earlier].relies_on.has(story.scenes[at].id) } by {
    reliance_looks_back(story, what_if, timeline, earlier, story.scenes[at].id)
  }

  same_answers_agree(story, what_if, timeline, story, revised, revised_timeline, at)
}
