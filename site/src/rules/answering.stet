// Answering the question about a scene, amending an answer, and taking one back. The page calls an
// amendment "editing an answer", but in the rules an edit is always to a scene.
import ./choices { Choice, differ_only_in_notes }
import ./facts { Fact, Name, SceneId }
import ./saga { Saga, has_distinct_ids }
import ./scenes { Scene, first_doubts, told }
import ./steps { Step, position_in, reliance }
import ./timeline { fits, follow, is_workable, revised_history, surviving }
import ./what_if { Answer, WhatIf, has_notes_of, is_revised, keeps_all_but, keeps_other_answers }

pub type Refusal =
  | not_asked
  | two_parts(person: Name)
  | lacks(need: Fact)
  | unsettled(scene: SceneId)  // The choice draws on a scene that's still open.

// `now` is the same what-if, without the answers that relied on this scene and with the others.
pub spec fn is_revision(
  story: Saga,
  was: WhatIf,
  timeline: [Step],
  now: WhatIf,
  scene: SceneId,
) -> Bool {
  now.id == was.id
    and now.change == was.change
    and now.own == was.own
    and is_revised(now, timeline, scene)
    and (not has_distinct_ids(story) or keeps_other_answers(was, now, timeline, scene))
}

// The scene is being asked about, and the choice is a fair way to settle it.
pub spec fn is_acceptable(story: Saga, timeline: [Step], scene: SceneId, choice: Choice) -> Bool {
  story.position(scene) is some(at)
    and at < timeline.size
    and timeline[at].fate is :in_doubt
    and is_workable(
      choice,
      timeline[..at],
      told(story.opening, surviving(timeline[..at])),
      story.scenes[at],
    )
}

// The same for an amendment, whose scene has usually been settled.
pub spec fn is_acceptable_amendment(
  story: Saga,
  timeline: [Step],
  scene: SceneId,
  choice: Choice,
) -> Bool {
  story.position(scene) is some(at)
    and at < timeline.size
    and timeline[at].fate is :settled(_) | :in_doubt
    and is_workable(
      choice,
      timeline[..at],
      told(story.opening, surviving(timeline[..at])),
      story.scenes[at],
    )
}

// The scene is settled, and the choice differs from its answer in nothing but the words of notes.
pub spec fn is_correction(story: Saga, timeline: [Step], scene: SceneId, choice: Choice) -> Bool {
  story.position(scene) is some(at)
    and at < timeline.size
    and timeline[at].fate is :settled(given)
    and differ_only_in_notes(given, choice)
}

// The what-if has this choice as its answer about the scene, with all that the choice relies on.
pub spec fn has_answer(
  story: Saga,
  timeline: [Step],
  what_if: WhatIf,
  scene: SceneId,
  choice: Choice,
) -> Bool {
  story.position(scene) is some(at)
    and at < timeline.size
    and what_if.answers.get(scene) is some(answer)
    and answer.choice == choice
    and fits(
      answer,
      timeline[..at],
      told(story.opening, surviving(timeline[..at])),
      story.scenes[at],
    )
}

// The what-if once this choice is its answer about the scene.
pub fn answered(saga: Saga, what_if: WhatIf, scene: SceneId, choice: Choice) -> WhatIf
    fails Refusal {
  claim succeeds == is_acceptable(what_if.story(saga), follow(saga, what_if), scene, choice)
  claim if succeeds {
    has_answer(what_if.story(saga), follow(saga, what_if), result, scene, choice)
  }

  claim if succeeds {
    is_revision(what_if.story(saga), what_if, follow(saga, what_if), result, scene)
  }

  claim if succeeds {
    has_notes_of(what_if.notes, result.notes, scene, choice.causes())
  }

  with_answer(saga, what_if, scene, choice, may_replace: false)
}

// The what-if once this choice has replaced its answer about the scene. Another tab may have taken
// that answer back while it was being edited, so the scene can also be in doubt.
pub fn amended(saga: Saga, what_if: WhatIf, scene: SceneId, choice: Choice) -> WhatIf
    fails Refusal {
  claim succeeds
    == is_acceptable_amendment(what_if.story(saga), follow(saga, what_if), scene, choice)
  claim if succeeds {
    has_answer(what_if.story(saga), follow(saga, what_if), result, scene, choice)
  }

  claim if succeeds {
    if is_correction(what_if.story(saga), follow(saga, what_if), scene, choice) {
      keeps_all_but(what_if, result, scene)
    } else {
      is_revision(what_if.story(saga), what_if, follow(saga, what_if), result, scene)
    }
  }

  claim if succeeds {
    has_notes_of(what_if.notes, result.notes, scene, choice.causes())
  }

  with_answer(saga, what_if, scene, choice, may_replace: true)
}

// First answers and amended ones both come here, so they're refused for the same reasons.
fn with_answer(
  saga: Saga,
  what_if: WhatIf,
  scene: SceneId,
  choice: Choice,
  may_replace: Bool,
) -> WhatIf fails Refusal {
  timeline = follow(saga, what_if)
  at = what_if.story(saga).position(scene) else fail Refusal.not_asked
  fate = timeline[at].fate
  if not (fate is :in_doubt or (may_replace and fate is :settled(_))) { fail Refusal.not_asked }

  answer = checked(saga, timeline[..at], timeline[at].original, choice)
  var updated = what_if
  if fate is :settled(given) and given.without_notes() == choice.without_notes() {
    // No scene relies on the words of a note, so there's nothing to reopen.
    updated.put(scene, answer)
  } else {
    updated.record(timeline, scene, answer)
  }

  updated
}

fn checked(saga: Saga, before: [Step], original: Scene, choice: Choice) -> Answer fails Refusal {
  if choice.doubled_up(original) is some(person) { fail Refusal.two_parts(person) }

  revised = choice.scenes(original)
  if first_doubts(revised_history(saga, before), revised).first() is some(need) {
    fail Refusal.lacks(need)
  }

  relied_on = reliance(before, [original] + revised)
  if before.first_where(step => step.is_open() and relied_on.has(step.original.id)) is some(open) {
    fail Refusal.unsettled(open.original.id)
  }

  Answer { choice, relied_on }
}

// The what-if once its answer about the scene is taken back.
pub fn reopened(saga: Saga, what_if: WhatIf, scene: SceneId) -> WhatIf {
  claim is_revision(what_if.story(saga), what_if, follow(saga, what_if), result, scene)
  claim not result.answers.has(scene) and identical(result.notes, what_if.notes)

  var updated = what_if
  updated.reopen(follow(saga, what_if), scene)
  updated
}

// The other scenes whose answers are lost if `now` is saved over `was`, in the story's order. It
// compares what's saved and not the timelines, which don't show an answer that has lapsed.
pub fn erased(timeline: [Step], was: WhatIf, now: WhatIf, scene: SceneId) -> List<SceneId> {
  // Each of her other answers either stays just as it is, or is named, and never both.
  claim every id, answer in was.answers {
    id == scene or result.has(id) != (now.answers.get(id) == answer)
  }

  claim every id in result { id != scene and was.answers.has(id) }

  was.answers.keys()
    .filter(id => id != scene and now.answers.get(id) != was.answers.get(id))
    .sorted_by(id => position_in(timeline, id) else timeline.size)
}
