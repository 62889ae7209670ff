// Adding, editing, moving or deleting one of the writer's own scenes.
import ./facts { Fact, SceneId }
import ./notebook { Notebook, is_reworked, works_alike }
import ./saga { Saga }
import ./scene_edits { Attempt, Loss, losses_in }
import ./scenes { Scene }
import ./steps { Step }
import ./timeline { follow }
import ./weaving { lists, placed }
import ./what_if { Answer, WhatIf, goes_with }

// A scene is added if it isn't one of hers already. Without an `after`, it stays where it is.
pub type OwnEdit = save(scene: Scene, after: SceneId?) | delete(SceneId)

pub type Objection =
  | not_followed  // The what-if can't be followed, so there's nothing to check the scene against.
  | no_place
  | unsettled(scene: SceneId)
  | lacks(need: Fact)

// What saving a scene would lead to. The timeline is empty if the scene has no place in one.
pub data Trial { what_if: WhatIf, id: SceneId, timeline: List<Step> = [], objection: Objection? }

// The steps that a scene of hers can go straight after.
pub fn places(timeline: [Step]) -> [Step] {
  timeline[(timeline.find_where(step => step.fate is :altered) else timeline.size)..]
}

// The scene that this one comes straight after.
pub fn place_of(saga: Saga, what_if: WhatIf, id: SceneId) -> SceneId? {
  story = what_if.story(saga)
  story.scenes.get((try story.position(id)) - 1)?.id
}

pub fn trial(book: Notebook, was: WhatIf, written: Scene, after: SceneId?) -> Trial {
  claim result.id == saved_id(book, was, written)
  claim is_edited(was, result.what_if, :save(written, after))
  claim if result.objection is none {
    lists(result.what_if.own, Scene { ..written, id: result.id })
  }

  claim every it in was.own {
    it.scene.id == result.id or lists(result.what_if.own, it.scene)
  }

  previous = was.own_scene(written.id)
  id = if previous is none { book.last_id + 1 } else { written.id }
  scene = Scene { ..written, id }
  is_moved = after is not none and after != place_of(book.saga, was, id)
  is_changed = previous is some(earlier) and is_reworked(earlier, scene)
  is_only_reworded = previous is not none and not is_moved and not is_changed

  var what_if = was
  if is_changed { what_if.forget_answers(id) }
  for edit own in what_if.own {
    if own.scene.id == id { own.scene = scene }
  }

  if was.change.obstacle(book.saga) is not none {
    return Trial { what_if, id, objection: if is_only_reworded { none } else { :not_followed } }
  }

  if is_moved and after is some(place) {
    what_if.own = placed(book.saga, was.change.scene, what_if.own, scene, place)
      else return Trial { what_if, id, objection: :no_place }
  } else if previous is none {
    return Trial { what_if, id, objection: :no_place }
  }

  timeline = follow(book.saga, what_if)
  step =
    timeline.first_where(it => it.original.id == id) else panic("each of her scenes has a step")
  Trial {
    what_if,
    id,
    timeline,
    objection: if is_only_reworded { none } else { objection(timeline, step) },
  }
}

// An open scene comes first, since what's lacking may only be what that would have given.
fn objection(timeline: [Step], step: Step) -> Objection? {
  if timeline.first_where(it => it.is_open() and step.relies_on.has(it.original.id)) is some(open) {
    return :unsettled(open.original.id)
  }

  :lacks(try step.doubts.first())
}

// As with an edit to the story, it may only discard the answers that the writer has agreed to lose.
pub fn attempt_own(book: Notebook, what_if: Int, own_edit: OwnEdit, agreed: [Loss]) -> Attempt
    fails Objection {
  claim if succeeds { book.what_if(what_if) is not none }
  claim if succeeds and book.what_if(what_if) is some(was) {
    (result is :made(_)) == every loss: Loss {
      if would_lose(was, own_edit, loss) { agreed.has(loss) }
    }
  }

  claim if succeeds and result is :question(lost) and book.what_if(what_if) is some(was) {
    every loss: Loss { lost.has(loss) == would_lose(was, own_edit, loss) }
  }

  // It changes nothing in the original story, and nothing in another what-if.
  claim if succeeds and result is :made(updated) {
    updated.saga == book.saga
      and updated.what_ifs.size == book.what_ifs.size
      and every at, other in book.what_ifs {
        other.id == what_if or identical(updated.what_ifs[at], other)
      }
  }

  claim if succeeds and result is :made(updated) and book.what_if(what_if) is some(was) {
    updated.what_if(what_if) is some(now)
      and is_edited(was, now, own_edit)
      and keeps_her_scenes(book, was, now, own_edit)
  }

  was = book.what_if(what_if) else fail Objection.not_followed
  now = edited(book, was, own_edit)
  lost = losses_in(was, now)
  if not lost.all(loss => agreed.has(loss)) { return :question(lost) }

  var updated = book
  updated.update(now)
  if own_edit is :save(scene, _) and not was.is_own(scene.id) { updated.last_id += 1 }
  :made(updated)
}

spec fn would_lose(was: WhatIf, own_edit: OwnEdit, loss: Loss) -> Bool {
  was.id == loss.what_if
    and was.answers.get(loss.scene) == loss.answer
    and is_discarded(was, own_edit, loss.scene, loss.answer)
}

// The answer is about a scene that no longer works as it did, or relied on that scene, or goes with
// one that's deleted.
spec fn is_discarded(was: WhatIf, own_edit: OwnEdit, about: SceneId, answer: Answer) -> Bool {
  match own_edit {
    :save(scene, _) => was.own_scene(scene.id) is some(previous)
      and not works_alike(previous, scene)
      and (about == scene.id or answer.relied_on.has(scene.id))
    :delete(id) => goes_with(was, id, about, answer)
  }
}

// It's the same what-if, with just those answers gone.
pub spec fn is_edited(was: WhatIf, now: WhatIf, own_edit: OwnEdit) -> Bool {
  now.id == was.id and now.change == was.change and every about: SceneId {
    now.answers.get(about) == match was.answers.get(about) {
      some(answer) if not is_discarded(was, own_edit, about, answer) => some(answer)
      else => none
    }
  }
}

spec fn saved_id(book: Notebook, was: WhatIf, scene: Scene) -> SceneId {
  if was.is_own(scene.id) { scene.id } else { book.last_id + 1 }
}

// What's saved is there as she wrote it, and her other scenes are all still there.
spec fn keeps_her_scenes(book: Notebook, was: WhatIf, now: WhatIf, own_edit: OwnEdit) -> Bool {
  match own_edit {
    :save(scene, _) => (any it in now.own {
      it.scene.id == saved_id(book, was, scene) and it.scene == Scene { ..scene, id: it.scene.id }
    })
      and every it in was.own {
        it.scene.id == saved_id(book, was, scene) or lists(now.own, it.scene)
      }
    :delete(id) => not now.is_own(id) and every it in was.own {
      it.scene.id == id or lists(now.own, it.scene.without_cause(id))
    }
  }
}

fn edited(book: Notebook, was: WhatIf, own_edit: OwnEdit) -> WhatIf fails Objection {
  claim if succeeds {
    is_edited(was, result, own_edit) and keeps_her_scenes(book, was, result, own_edit)
  }

  match own_edit {
    :save(scene, after) => {
      tried = trial(book, was, scene, after)
      if tried.objection is some(objection) { fail objection }
      tried.what_if
    }
    :delete(id) => {
      var now = was
      now.own = was.own.filter(it => it.scene.id != id)
      now.forget_scene(id)
      now
    }
  }
}
