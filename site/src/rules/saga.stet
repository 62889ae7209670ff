// The original story, as a writers' circle lists it.
import json { Json }
import ./facts { Fact, Name, SceneId, stands }
import ./scenes { Scene, distinct, history_after, is_sound, requires, told }

pub type ChapterNumber = Int where 0 <= it  // A prologue can be chapter 0.

pub data Saga {
  title: Text,
  people: List<Name> = [],
  objects: List<Name> = [],
  secrets: List<Name> = [],
  opening: List<Fact> = [],  // What is so before the first scene.
  scenes: List<Scene> = [],
}

pub Saga is Json

pub spec fn has_distinct_ids(saga: Saga) -> Bool {
  every later in 0..saga.scenes.size {
    every earlier in 0..later { saga.scenes[earlier].id != saga.scenes[later].id }
  }
}

pub fn Saga.position(self, id: SceneId) -> Size? { @scenes.find_where(scene => scene.id == id) }

pub fn Saga.scene(self, id: SceneId) -> Scene? { @scenes.first_where(scene => scene.id == id) }

pub fn Saga.history_before(self, id: SceneId) -> List<Fact> {
  history_after(@opening, @scenes[..(@position(id) else @scenes.size)])
}

// Every fact about the story's people, objects and secrets, beginning with these people's.
pub fn Saga.possible_facts(self, first: [Name]) -> List<Fact> {
  var all = List<Fact>()
  for person in distinct(first + @people) {
    all.append([:dead(person), :alive(person)])
    for object in @objects { all.push(:holds(person, object)) }
    for secret in @secrets {
      all.append([:knows(person, secret), :unaware(person, secret)])
    }
  }

  all + @objects.map(object => Fact.unclaimed(object))
}

// A scene that requires something which the original story hasn't made so.
pub data PlotHole { scene: SceneId, need: Fact }

// One of the first `count` scenes has this hole.
spec fn has_hole(saga: Saga, count: Int, hole: PlotHole) -> Bool {
  any at in 0..min(count, saga.scenes.size) {
    saga.scenes[at].id == hole.scene
      and requires(saga.scenes[at], hole.need)
      and not stands(told(saga.opening, saga.scenes[..at]), hole.need)
  }
}

pub fn Saga.plot_holes(self) -> List<PlotHole> {
  claim result.is_empty() == is_sound(@opening, @scenes)
  claim every hole: PlotHole { result.has(hole) == has_hole(self, @scenes.size, hole) }

  var history = copy @opening, holes = List<PlotHole>()
  for at, scene in @scenes {
    invariant history == told(@opening, @scenes[..at])
    invariant every hole: PlotHole { holes.has(hole) == has_hole(self, at, hole) }

    holes.append(scene.doubts(history).map(need => PlotHole { scene: scene.id, need }))
    history.append(scene.results())
  }

  holes
}
