// Saving or deleting a scene, which may only discard the answers that the writer has agreed to
// lose.
import ./facts { SceneId }
import ./notebook { Notebook, works_alike }
import ./scenes { Scene }
import ./what_if { Answer, WhatIf, goes_with }

pub type SceneEdit = save(Scene) | delete(SceneId)

// An answer that an edit discards, whether it's in force or has lapsed.
pub data Loss { what_if: Int, scene: SceneId, answer: Answer }

// A question has all that would be lost, including what has been agreed to already.
pub type Attempt = made(Notebook) | question(List<Loss>)

pub fn attempt(book: Notebook, scene_edit: SceneEdit, agreed: [Loss]) -> Attempt {
  claim (result is :made(_)) == every loss: Loss {
    if would_lose(book, scene_edit, loss) { agreed.has(loss) }
  }

  claim if result is :question(lost) {
    every loss: Loss { lost.has(loss) == would_lose(book, scene_edit, loss) }
  }

  // The same rule from the side of the harm: no answer goes that the writer wasn't asked about.
  claim if result is :made(edited) {
    every at, what_if in book.what_ifs {
      every scene, answer in what_if.answers {
        edited.what_ifs[at].answers.get(scene) == answer
          or agreed.has(Loss { what_if: what_if.id, scene, answer })
      }
    }
  }

  // Nor does a deletion leave one behind that has lost its reason, or relied on an answer that has.
  claim if result is :made(edited) and scene_edit is :delete(id) {
    every at, what_if in book.what_ifs {
      every stranded, given in what_if.answers {
        if given.choice.gives_as_reason(id) {
          every scene, answer in edited.what_ifs[at].answers {
            scene != stranded and not answer.relied_on.has(stranded)
          }
        }
      }
    }
  }

  var edited = book
  match scene_edit {
    :save(scene) => edited.replace_scene(scene)
    :delete(id) => edited.remove_scene(id)
  }

  lost = losses(book.what_ifs, edited.what_ifs)
  if lost.all(loss => agreed.has(loss)) { :made(edited) } else { :question(lost) }
}

spec fn would_lose(book: Notebook, scene_edit: SceneEdit, loss: Loss) -> Bool {
  any what_if in book.what_ifs {
    what_if.id == loss.what_if
      and what_if.answers.get(loss.scene) == loss.answer
      and match scene_edit {
        :save(scene) => book.saga.scene(scene.id) is some(was)
          and not works_alike(was, scene)
          and (loss.scene == scene.id or loss.answer.relied_on.has(scene.id))
        :delete(id) => goes_with(what_if, id, loss.scene, loss.answer)
      }
  }
}

fn losses(was: [WhatIf], now: [WhatIf]) -> List<Loss> {
  claim every loss: Loss {
    result.has(loss) == any at in 0..was.size { is_lost(was[at], now[at], loss) }
  }

  var lost = List<Loss>()
  for at, what_if in was { lost.append(losses_in(what_if, now[at])) }

  lost
}

spec fn is_lost(was: WhatIf, now: WhatIf, loss: Loss) -> Bool {
  was.id == loss.what_if
    and was.answers.get(loss.scene) == loss.answer
    and now.answers.get(loss.scene) != loss.answer
}

pub fn losses_in(was: WhatIf, now: WhatIf) -> List<Loss> {
  claim every loss: Loss { result.has(loss) == is_lost(was, now, loss) }

  was.answers
    .map((scene, answer) => Loss { what_if: was.id, scene, answer })
    .filter(loss => now.answers.get(loss.scene) != loss.answer)
}
