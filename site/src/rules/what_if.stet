// A change to the story, with the writer's own scenes and the answers that she has given so far.
import json { Json }
import ./change { Change }
import ./choices { Cause, Choice }
import ./facts { Fact, SceneId }
import ./saga { Saga }
import ./scenes { Scene }
import ./steps { Step }
import ./weaving { OwnScene, has_scene, lists, woven }

// `relied_on` has every earlier scene whose fate the answer took for granted, however indirectly.
pub data Answer { choice: Choice, relied_on: List<SceneId> }

// One need of one scene, which is what a note belongs to.
pub data SceneNeed { scene: SceneId, need: Fact }

pub data WhatIf {
  id: Int,
  change: Change,
  answers: Map<SceneId, Answer> = Map(),
  notes: Map<SceneNeed, Text> = Map(),  // They outlive the answers, and only fill in the form.
  own: List<OwnScene> = [],
}

pub WhatIf is Json

pub fn WhatIf.is_own(self, scene: SceneId) -> Bool { has_scene(@own, scene) }

pub fn WhatIf.own_scene(self, id: SceneId) -> Scene? {
  @own.first_where(it => it.scene.id == id)?.scene
}

// The story that the change is followed through, which has the writer's scenes in their places.
pub fn WhatIf.story(self, saga: Saga) -> Saga {
  Saga { ..saga, scenes: woven(saga, @change.scene, @own) }
}

// No other scene that relied on this one, in this timeline, has an answer any more.
pub spec fn is_revised(what_if: WhatIf, timeline: [Step], scene: SceneId) -> Bool {
  every step in timeline {
    if step.relies_on.has(scene) and step.original.id != scene {
      not what_if.answers.has(step.original.id)
    }
  }
}

// Of the other scenes, those that were settled without relying on this one have the answers that
// they had, and the rest have none.
pub spec fn keeps_other_answers(
  was: WhatIf,
  now: WhatIf,
  timeline: [Step],
  scene: SceneId,
) -> Bool {
  every step in timeline {
    if step.original.id != scene {
      now.answers.get(step.original.id) == match step.fate {
        :settled(_) if not step.relies_on.has(scene) => was.answers.get(step.original.id)
        else => none
      }
    }
  }
}

spec fn has_each_scene_once(timeline: [Step]) -> Bool {
  every later in 0..timeline.size {
    every earlier in 0..later { timeline[earlier].original.id != timeline[later].original.id }
  }
}

// Takes back the answer about a scene, and each answer that relied on it. Answers that have lapsed
// go too, or one could come back into force without the writer being asked.
pub fn WhatIf.reopen(edit self, timeline: [Step], scene: SceneId) {
  claim is_revised(self, timeline, scene) and not @answers.has(scene)
  claim if has_each_scene_once(timeline) { keeps_other_answers(old self, self, timeline, scene) }
  claim @id == old @id and @change == old @change and identical(@notes, old @notes)
  claim @own == old @own

  @answers.retain((id, _) => id != scene and outlasts(timeline, id, scene))
}

fn outlasts(timeline: [Step], id: SceneId, revised: SceneId) -> Bool {
  timeline.all(
    step => step.original.id != id or (step.fate is :settled(_) and not step.relies_on.has(revised))
  )
}

pub fn WhatIf.record(edit self, timeline: [Step], scene: SceneId, answer: Answer) {
  claim is_revised(self, timeline, scene) and @answers.get(scene) == answer
  claim if has_each_scene_once(timeline) { keeps_other_answers(old self, self, timeline, scene) }
  claim @id == old @id and @change == old @change and @own == old @own
  claim has_notes_of(old @notes, @notes, scene, answer.choice.causes())

  @reopen(timeline, scene)
  @put(scene, answer)
}

// It's the same what-if, and every answer about another scene is as it was, even if it has lapsed.
pub spec fn keeps_all_but(was: WhatIf, now: WhatIf, scene: SceneId) -> Bool {
  now.id == was.id and now.change == was.change and now.own == was.own and every other: SceneId {
    other == scene or now.answers.get(other) == was.answers.get(other)
  }
}

// Sets one answer and keeps its notes, without reopening anything.
pub fn WhatIf.put(edit self, scene: SceneId, answer: Answer) {
  claim @answers.get(scene) == answer and keeps_all_but(old self, self, scene)
  claim has_notes_of(old @notes, @notes, scene, answer.choice.causes())

  @answers[scene] = answer
  keep_notes(edit @notes, scene, answer.choice.causes())
}

// Each need of this scene that's given a new scene has that one's note, or none if it's empty.
// Every other note is as it was.
pub spec fn has_notes_of(
  was: Map<SceneNeed, Text>,
  now: Map<SceneNeed, Text>,
  scene: SceneId,
  causes: [Cause],
) -> Bool {
  every place: SceneNeed {
    now.get(place) == match note_on(causes, place.need) {
      some(note) if place.scene == scene => if note.is_empty() { none } else { some(note) }
      else => was.get(place)
    }
  }
}

spec fn note_on(causes: [Cause], need: Fact) -> Text? {
  last = causes.last() else return none
  if last.need == need and last.source is :new_scene(bridge) { return bridge.summary }
  note_on(causes[..causes.size - 1], need)
}

pub fn keep_notes(edit notes: Map<SceneNeed, Text>, scene: SceneId, causes: [Cause]) {
  claim has_notes_of(old notes, notes, scene, causes)

  for cause in causes {
    :new_scene(bridge) = cause.source else continue
    place = SceneNeed { scene, need: cause.need }
    if bridge.summary.is_empty() {
      _ = notes.swap_remove(place)
    } else {
      notes[place] = bridge.summary
    }
  }
}

// Discards the answer about this scene, and those that were given in reliance on it.
pub fn WhatIf.forget_answers(edit self, scene: SceneId) {
  @answers.retain((id, answer) => id != scene and not answer.relied_on.has(scene))
}

// The answer about `about` goes when a scene is deleted: it's about that scene or gives it as a
// reason, or it relied on that scene or on an answer that does.
pub spec fn goes_with(what_if: WhatIf, deleted: SceneId, about: SceneId, answer: Answer) -> Bool {
  about == deleted or answer.relied_on.has(deleted) or any other, given in what_if.answers {
    given.choice.gives_as_reason(deleted) and (about == other or answer.relied_on.has(other))
  }
}

// Just the answers that go with the scene have gone.
pub spec fn is_without(was: WhatIf, now: WhatIf, deleted: SceneId) -> Bool {
  every about: SceneId {
    now.answers.get(about) == match was.answers.get(about) {
      some(answer) if not goes_with(was, deleted, about, answer) => some(answer)
      else => none
    }
  }
}

// Removes all that refers to a scene that's being deleted, whether it's the story's or the
// writer's.
pub fn WhatIf.forget_scene(edit self, id: SceneId) {
  claim every it in old @own { lists(@own, it.scene.without_cause(id)) }
  claim is_without(old self, self, id)

  // An original that stands as written is no decision, so `relied_on` may not have it.
  gone = [id] + @answers.keys().filter(about => @answers[about].choice.gives_as_reason(id))
  @answers.retain((about, answer) => not gone.any(it => it == about or answer.relied_on.has(it)))
  @notes.retain((place, _) => place.scene != id)
  @own = @own.map(it => OwnScene { ..it, scene: it.scene.without_cause(id) })
}

pub fn WhatIf.note(self, scene: SceneId, need: Fact) -> Text {
  @notes.get(SceneNeed { scene, need }) else ""
}
