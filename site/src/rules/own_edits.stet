// Adding, editing, moving or deleting one of the writer's own scenes.
import ./facts { Fact, SceneId }
import ./notebook { Notebook, is_reworked, works_alike }
import ./saga { Saga }
import ./scene_edits { Attempt, Loss, losses_in }
import ./scenes { Scene }
import ./steps { Step, position_in }
import ./timeline { follow }
import ./weaving { lists, placed }
import ./what_if { Answer, WhatIf, goes_with }

// A scene is added if it isn't one of hers already. Without an `after`, it stays where it is.
pub type OwnEdit = save(scene: Scene, after: SceneId?) | delete(SceneId)

pub type Objection =
  | not_followed  // The what-if can't be followed, so there's nothing to check the scene against.
  | no_place
  | unsettled(scene: SceneId)
  | lacks(need: Fact)

// What saving a scene would lead to. The timeline is empty if the scene has no place in one.
pub data Trial { what_if: WhatIf, id: SceneId, timeline: List<Step> = [], objection: Objection? }

// The steps that a scene of hers can go straight after.
pub fn places(timeline: [Step]) -> [Step] {
  timeline[(timeline.find_where(step => step.fate is :altered) else timeline.size)..]
}

// The scene that this one comes straight after.
pub fn place_of(saga: Saga, what_if: WhatIf, id: SceneId) -> SceneId? {
  story = what_if.story(saga)
  story.scenes.get((try story.position(id)) - 1)?.id
}

pub fn trial(book: Notebook, was: WhatIf, written: Scene, after: SceneId?) -> Trial {
  claim result.id == saved_id(book, was, written)
  claim is_edited(was, result.what_if, :save(written, after))
  claim if result.objection is none {
    lists(result.what_if.own, Scene { ..written, id: result.id })
  }

  claim every it in was.own {
    it.scene.id == result.id or lists(result.what_if.own, it.scene)
  }

  scene = Scene { ..written, id: id_for(book, was, written) }
  move_to = destination(book.saga, was, scene.id, after)
  tried = judged(book.saga, rewritten(was, written), scene, move_to)

  // Rewording is never refused.
  if move_to is none and is_reworded(was, written) {
    Trial { ..tried, objection: none }
  } else {
    tried
  }
}

fn id_for(book: Notebook, what_if: WhatIf, written: Scene) -> SceneId {
  if what_if.is_own(written.id) { written.id } else { book.last_id + 1 }
}

// Returns none if the scene is to stay where it is.
fn destination(saga: Saga, what_if: WhatIf, id: SceneId, after: SceneId?) -> SceneId? {
  if (try after) == place_of(saga, what_if, id) { none } else { after }
}

fn is_reworded(what_if: WhatIf, written: Scene) -> Bool {
  what_if.own_scene(written.id) is some(previous) and not is_reworked(previous, written)
}

// Replaces a scene that she already has, without moving it. If it no longer works as it did, the
// answers about it go, and those that relied on it.
fn rewritten(take what_if: WhatIf, written: Scene) -> WhatIf {
  if what_if.own_scene(written.id) is some(previous) and is_reworked(previous, written) {
    what_if.forget_answers(written.id)
  }

  for edit own in what_if.own {
    if own.scene.id == written.id { own.scene = written }
  }

  what_if
}

// Puts the scene in its place, and follows the change to see whether it can happen there.
fn judged(saga: Saga, what_if: WhatIf, scene: Scene, move_to: SceneId?) -> Trial {
  now = with_scene_placed(saga, what_if, scene, move_to) catch refusal {
    return Trial { what_if, id: scene.id, objection: refusal }
  }

  timeline = follow(saga, now)
  at = position_in(timeline, scene.id) else panic("each of her scenes has a step")
  Trial { what_if: now, id: scene.id, timeline, objection: objection(timeline, timeline[at]) }
}

fn with_scene_placed(saga: Saga, what_if: WhatIf, scene: Scene, move_to: SceneId?) -> WhatIf
    fails Objection {
  if what_if.change.obstacle(saga) is not none { fail Objection.not_followed }
  if move_to is none and what_if.own_scene(scene.id) == scene { return what_if }

  after = move_to else fail Objection.no_place
  own = placed(saga, what_if.change.scene, what_if.own, scene, after) else fail Objection.no_place
  WhatIf { ..what_if, own }
}

// An open scene comes first, since what's lacking may only be what that would have given.
fn objection(timeline: [Step], step: Step) -> Objection? {
  if timeline.first_where(it => it.is_open() and step.relies_on.has(it.original.id)) is some(open) {
    return :unsettled(open.original.id)
  }

  :lacks(try step.doubts.first())
}

// As with an edit to the story, it may only discard the answers that the writer has agreed to lose.
pub fn attempt_own(book: Notebook, what_if: Int, own_edit: OwnEdit, agreed: [Loss]) -> Attempt
    fails Objection {
  claim if succeeds { book.what_if(what_if) is not none }
  claim if succeeds and book.what_if(what_if) is some(was) {
    (result is :made(_)) == every loss: Loss {
      if would_lose(was, own_edit, loss) { agreed.has(loss) }
    }
  }

  claim if succeeds and result is :question(lost) and book.what_if(what_if) is some(was) {
    every loss: Loss { lost.has(loss) == would_lose(was, own_edit, loss) }
  }

  // It changes nothing in the original story, and nothing in another what-if.
  claim if succeeds and result is :made(updated) {
    updated.saga == book.saga
      and updated.what_ifs.size == book.what_ifs.size
      and every at, other in book.what_ifs {
        other.id == what_if or identical(updated.what_ifs[at], other)
      }
  }

  claim if succeeds and result is :made(updated) and book.what_if(what_if) is some(was) {
    updated.what_if(what_if) is some(now)
      and is_edited(was, now, own_edit)
      and keeps_her_scenes(book, was, now, own_edit)
  }

  was = book.what_if(what_if) else fail Objection.not_followed
  now = edited(book, was, own_edit)
  lost = losses_in(was, now)
  if not lost.all(loss => agreed.has(loss)) { return :question(lost) }

  var updated = book
  updated.update(now)
  if own_edit is :save(scene, _) and not was.is_own(scene.id) { updated.last_id += 1 }
  :made(updated)
}

spec fn would_lose(was: WhatIf, own_edit: OwnEdit, loss: Loss) -> Bool {
  was.id == loss.what_if
    and was.answers.get(loss.scene) == loss.answer
    and is_discarded(was, own_edit, loss.scene, loss.answer)
}

// The answer is about a scene that no longer works as it did, or relied on that scene, or goes with
// one that's deleted.
spec fn is_discarded(was: WhatIf, own_edit: OwnEdit, about: SceneId, answer: Answer) -> Bool {
  match own_edit {
    :save(scene, _) => was.own_scene(scene.id) is some(previous)
      and not works_alike(previous, scene)
      and (about == scene.id or answer.relied_on.has(scene.id))
    :delete(id) => goes_with(was, id, about, answer)
  }
}

// It's the same what-if, with just those answers gone.
pub spec fn is_edited(was: WhatIf, now: WhatIf, own_edit: OwnEdit) -> Bool {
  now.id == was.id and now.change == was.change and every about: SceneId {
    now.answers.get(about) == match was.answers.get(about) {
      some(answer) if not is_discarded(was, own_edit, about, answer) => some(answer)
      else => none
    }
  }
}

spec fn saved_id(book: Notebook, was: WhatIf, scene: Scene) -> SceneId {
  if was.is_own(scene.id) { scene.id } else { book.last_id + 1 }
}

// What's saved is there as she wrote it, and her other scenes are all still there.
spec fn keeps_her_scenes(book: Notebook, was: WhatIf, now: WhatIf, own_edit: OwnEdit) -> Bool {
  match own_edit {
    :save(scene, _) => (any it in now.own {
      it.scene.id == saved_id(book, was, scene) and it.scene == Scene { ..scene, id: it.scene.id }
    })
      and every it in was.own {
        it.scene.id == saved_id(book, was, scene) or lists(now.own, it.scene)
      }
    :delete(id) => not now.is_own(id) and every it in was.own {
      it.scene.id == id or lists(now.own, it.scene.without_cause(id))
    }
  }
}

fn edited(book: Notebook, was: WhatIf, own_edit: OwnEdit) -> WhatIf fails Objection {
  claim if succeeds {
    is_edited(was, result, own_edit) and keeps_her_scenes(book, was, result, own_edit)
  }

  match own_edit {
    :save(scene, after) => {
      tried = trial(book, was, scene, after)
      if tried.objection is some(objection) { fail objection }
      tried.what_if
    }
    :delete(id) => {
      var now = was
      now.own = was.own.filter(it => it.scene.id != id)
      now.forget_scene(id)
      now
    }
  }
}
