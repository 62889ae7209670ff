// All that a circle keeps: the original story, and the what-ifs that they've asked of it.
import json { Json }
import ./change { Change }
import ./facts { Fact, Name, SceneId }
import ./saga { Saga }
import ./scenes { Scene }
import ./weaving { lists, rehomed }
import ./what_if { SceneNeed, WhatIf, is_without }

pub data Notebook {
  saga: Saga,
  what_ifs: List<WhatIf> = [],
  last_id: Int = 0,  // Ids aren't used again, since an answer may still name a deleted scene.
}

pub Notebook is Json

pub fn Notebook.of(saga: Saga) -> Notebook {
  Notebook { saga, last_id: saga.scenes.map(scene => scene.id).max() else 0 }
}

pub fn Notebook.what_if(self, id: Int) -> WhatIf? { @what_ifs.first_where(it => it.id == id) }

pub fn Notebook.begin(edit self, change: Change) {
  @last_id += 1
  @what_ifs.push(WhatIf { id: @last_id, change })
}

pub fn Notebook.update(edit self, updated: WhatIf) {
  claim @what_ifs.size == old @what_ifs.size
    and every at, was in old @what_ifs { was.id == updated.id or identical(@what_ifs[at], was) }
  claim if @what_if(updated.id) is some(kept) { identical(kept, updated) }

  at = @what_ifs.find_where(it => it.id == updated.id) else return
  @what_ifs[at] = updated
}

// Gives the scene an id, and puts it at the end of its chapter.
pub fn Notebook.add_scene(edit self, scene: Scene) {
  @last_id += 1
  @saga.scenes.push(Scene { ..scene, id: @last_id })
  @saga.scenes.sort_by(it => it.chapter)
}

// Answers about the scene are kept only if it still works in the same way.
pub fn Notebook.replace_scene(edit self, scene: Scene) {
  claim if (old @saga).scene(scene.id) is some(was) {
    if works_alike(was, scene) {
      identical(@what_ifs, old @what_ifs)
    } else {
      has_forgotten(@what_ifs, scene.id) and keeps_the_rest(old @what_ifs, @what_ifs, scene.id)
    }
  }

  claim if (old @saga).scene(scene.id) is none { identical(@what_ifs, old @what_ifs) }
  claim keeps_notes_and_scenes(old @what_ifs, @what_ifs)

  at = @saga.position(scene.id) else return @add_scene(scene)
  previous = replace(edit @saga.scenes[at], scene)
  @saga.scenes.sort_by(it => it.chapter)
  if is_reworked(previous, scene) { @forget_answers(scene.id) }
}

pub fn is_reworked(previous: Scene, scene: Scene) -> Bool {
  claim result == not works_alike(previous, scene)

  not (have_same_items(previous.cast, scene.cast)
    and have_same_items(previous.needs, scene.needs)
    and have_same_items(previous.outcomes, scene.outcomes))
}

fn have_same_items<T: Equal>(first: [T], second: [T]) -> Bool {
  first.all(item => second.has(item)) and second.all(item => first.has(item))
}

pub fn Notebook.remove_scene(edit self, id: SceneId) {
  claim @what_ifs.size == old @what_ifs.size
  claim every at, what_if in old @what_ifs { is_without(what_if, @what_ifs[at], id) }
  claim every at, what_if in old @what_ifs {
    every place: SceneNeed {
      @what_ifs[at].notes.get(place)
        == if place.scene == id { none } else { what_if.notes.get(place) }
    }
  }

  claim every at, what_if in old @what_ifs {
    every it in what_if.own { lists(@what_ifs[at].own, it.scene.without_cause(id)) }
  }

  for edit what_if in @what_ifs {
    what_if.own = rehomed(@saga, what_if.own, id)
    what_if.forget_scene(id)
  }

  @saga.scenes = @saga.scenes.filter(scene => scene.id != id).map(scene => scene.without_cause(id))
}

// The same people are in both, and the same things are needed and come of them, in whatever order.
pub spec fn works_alike(first: Scene, second: Scene) -> Bool {
  (every person: Name { first.cast.has(person) == second.cast.has(person) })
    and (every need: Fact { first.needs.has(need) == second.needs.has(need) })
    and (every outcome: Fact { first.outcomes.has(outcome) == second.outcomes.has(outcome) })
}

// Each answer that has nothing to do with this scene is still there.
spec fn keeps_the_rest(was: [WhatIf], now: [WhatIf], scene: SceneId) -> Bool {
  now.size == was.size and every at, what_if in was {
    every id, answer in what_if.answers {
      if id != scene and not answer.relied_on.has(scene) { now[at].answers.get(id) == answer }
    }
  }
}

spec fn keeps_notes_and_scenes(was: [WhatIf], now: [WhatIf]) -> Bool {
  now.size == was.size and every at, what_if in was {
    identical(now[at].notes, what_if.notes) and now[at].own == what_if.own
  }
}

// No answer is about this scene, or was given in reliance on it.
spec fn has_forgotten(what_ifs: [WhatIf], scene: SceneId) -> Bool {
  every what_if in what_ifs {
    every id, answer in what_if.answers { id != scene and not answer.relied_on.has(scene) }
  }
}

fn Notebook.forget_answers(edit self, scene: SceneId) {
  claim has_forgotten(@what_ifs, scene) and keeps_the_rest(old @what_ifs, @what_ifs, scene)
  claim keeps_notes_and_scenes(old @what_ifs, @what_ifs)

  for edit what_if in @what_ifs { what_if.forget_answers(scene) }
}
