// Giving the parts in a scene to other people.
import json { Json }
import ./facts { Fact, Name }
import ./prose { reworded }
import ./scenes { Scene, distinct }

pub data Swap { from: Name, to: Name }

pub Swap is Json

// All the swaps are made at once, so two people can trade places.
pub fn stand_in(swaps: [Swap], person: Str) -> Name {
  claim if swaps.any(swap => swap.from == person) {
    swaps.any(swap => swap.from == person and swap.to == result)
  } else {
    result == person
  }

  swaps.first_where(swap => swap.from == person)?.to else person
}

// Each part goes to the same person, in whatever order the swaps are listed.
pub fn are_same_swaps(first: [Swap], second: [Swap]) -> Bool {
  (first + second).all(swap => stand_in(first, swap.from) == stand_in(second, swap.from))
}

pub fn recast_fact(fact: Fact, swaps: [Swap]) -> Fact {
  claim result.person() == fact.person().map(part => stand_in(swaps, part))
  claim differ_only_in_person(fact, result)

  match fact {
    :alive(person) => :alive(stand_in(swaps, person))
    :dead(person) => :dead(stand_in(swaps, person))
    :holds(person, object) => :holds(stand_in(swaps, person), object)
    :knows(person, secret) => :knows(stand_in(swaps, person), secret)
    :unaware(person, secret) => :unaware(stand_in(swaps, person), secret)
    :unclaimed(_) | :happened(_) => fact
  }
}

spec fn differ_only_in_person(first: Fact, second: Fact) -> Bool {
  match (first, second) {
    (:alive(_), :alive(_)) | (:dead(_), :dead(_)) => true
    (:holds(_, a), :holds(_, b))
      | (:knows(_, a), :knows(_, b))
      | (:unaware(_, a), :unaware(_, b)) => a == b
    else => first == second
  }
}

// It's the same scene, but whoever takes a part needs all that the part needed, and what came of it
// for the part now comes of it for them.
pub spec fn is_recast(revised: Scene, original: Scene, swaps: [Swap]) -> Bool {
  revised.id == original.id
    and revised.chapter == original.chapter
    and revised.cast == original.cast.map(part => stand_in(swaps, part))
    and (every need in original.needs { revised.needs.has(recast_fact(need, swaps)) })
    and revised.outcomes == original.outcomes.map(outcome => recast_fact(outcome, swaps))
}

pub fn recast(scene: Scene, swaps: [Swap]) -> Scene {
  claim is_recast(result, scene, swaps)

  // Those who keep their parts are listed too, so that recasting Ann leaves Ann Lee alone.
  everyone = Map.of(parts(scene), part => (part, stand_in(swaps, part)))
  things = (scene.needs + scene.outcomes).filter_map(thing_in)
  Scene {
    ..scene,
    title: reworded(scene.title, everyone, spared: things),
    summary: reworded(scene.summary, everyone, spared: things),
    cast: scene.cast.map(person => stand_in(swaps, person)),
    needs: scene.needs.map(need => recast_fact(need, swaps)),
    outcomes: scene.outcomes.map(outcome => recast_fact(outcome, swaps)),
  }
}

fn thing_in(fact: Fact) -> Name? {
  match fact.topic() {
    :holder(thing) | :knowledge(_, thing) => thing
    :life(_) | :event(_) => none
  }
}

// Everyone whom a scene concerns, including those who aren't in it, such as the one being mourned.
pub fn parts(scene: Scene) -> List<Name> {
  claim every person: Name {
    result.has(person)
      == (scene.cast.has(person)
        or any fact in scene.needs + scene.outcomes { fact.person() == person })
  }

  distinct(scene.cast + (scene.needs + scene.outcomes).filter_map(fact => fact.person()))
}

// Someone who would have two parts, and so might tell a secret to themselves.
pub fn doubled_up(scene: Scene, swaps: [Swap]) -> Name? {
  claim (result is none) == every part in parts(scene) {
    every other in parts(scene) {
      other == part or stand_in(swaps, other) != stand_in(swaps, part)
    }
  }

  taken = parts(scene)
  doubled = try taken.first_where(
    part => taken.any(other => other != part and stand_in(swaps, other) == stand_in(swaps, part))
  )
  stand_in(swaps, doubled)
}

// Each way to save a scene by giving one part to someone else. If they have a part already, the two
// trade places.
pub fn workable_recasts(scene: Scene, people: [Name], history: [Fact]) -> List<List<Swap>> {
  taken = parts(scene)
  var found = List<List<Swap>>()
  for part in taken {
    for person in people {
      if person == part { continue }
      var swaps: List<Swap> = [Swap { from: part, to: person }]
      if taken.has(person) { swaps.push(Swap { from: person, to: part }) }
      swaps.sort_by(swap => taken.find(swap.from) else 0)
      if recast(scene, swaps).doubts(history).is_empty() { found.push(swaps) }
    }
  }

  distinct(found)
}
