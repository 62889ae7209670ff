// Suggestions for bridges, which are the new scenes that give a scene in doubt what it lacks.
import ./choices { is_motive, new_reason_for }
import ./facts { Fact, Name, SceneId, holder_of, is_true }
import ./scenes { Scene }

// Nothing refers to a bridge, so they share an id that no original scene can have.
pub const bridge_id = 0

// What's on offer for one need. `reasons` has the earlier scenes that would be reason enough.
pub data Gap { need: Fact, bridges: List<Scene>, reasons: List<SceneId> }

// What a scene lacks, in the order that the bridges are told. The dead return first and the living
// die last, so that in between they can hand things over.
pub fn gaps(scene: Scene, people: [Name], history: [Fact]) -> List<Gap> {
  gaps_for(scene.doubts(history).sorted_by(telling_order), scene, people, history)
}

// If these needs are from an answer that's being edited, the story may since have met some of them.
pub fn gaps_for(needs: [Fact], scene: Scene, people: [Name], history: [Fact]) -> List<Gap> {
  revived = history + needs.filter(need => need is :alive(_))
  earlier =
    history.filter_map(fact => if fact is :happened(id) and id != bridge_id { id } else { none })
  needs.map(need => Gap {
    need,
    bridges: bridges_to(need, scene, people, revived)
      .map(it => Scene { ..it, chapter: scene.chapter }),
    reasons: if is_motive(need) { copy earlier } else { [] },
  })
}

fn telling_order(need: Fact) -> Int {
  match need {
    :alive(_) => 0
    :holds(_, _) | :unclaimed(_) | :knows(_, _) | :happened(_) => 1
    :unaware(_, _) => 2
    :dead(_) => 3
  }
}

fn bridge(title: Str, cast: [Name], needs: [Fact], outcome: Fact) -> Scene {
  Scene { id: bridge_id, chapter: 0, title, cast, needs, outcomes: [outcome] }
}

fn bridges_to(need: Fact, scene: Scene, people: [Name], history: [Fact]) -> List<Scene> {
  new_reason = Scene {
    id: bridge_id,
    chapter: 0,
    title: new_reason_for(scene),
    cast: scene.cast.filter(person => is_true(history, :alive(person))),
  }

  match need {
    :happened(_) => [new_reason]
    :holds(_, _) | :unclaimed(_) if is_true(history, need) => []
    :knows(person, _) if is_true(history, :dead(person)) => []
    :unaware(person, _) if is_true(history, :dead(person)) => [new_reason]
    :dead(person) => [new_reason, bridge("{person} dies after all", [person], [], need)]
    :unaware(person, secret) => [
      new_reason,
      bridge("{person} forgets {secret}", [person], [], need),
    ]
    :alive(person) => [
      bridge("{person} turns out to be alive", [], [:dead(person)], need),
      bridge("{person} is brought back from the dead", [], [:dead(person)], need),
    ]
    :knows(person, secret) => ways_to_learn(person, secret, people, history)
    :holds(person, object) => ways_to_get(person, object, history)
    :unclaimed(object) => {
      holder = holder_of(history, object) else panic("an object that isn't unclaimed has a holder")
      title = if is_true(history, :alive(holder)) {
        "{holder} loses {object}"
      } else {
        "{holder}'s grave gives up {object}"
      }

      [between(title, [holder], :holds(holder, object), need, history)]
    }
  }
}

fn ways_to_learn(person: Str, secret: Str, people: [Name], history: [Fact]) -> List<Scene> {
  learned = Fact.knows(person, secret)
  tellers = people.filter(teller => teller != person and is_true(history, :knows(teller, secret)))
  tellings = tellers.map(teller => {
    title = if is_true(history, :alive(teller)) {
      "{teller} tells {person} {secret}"
    } else {
      "{person} learns {secret} from a message that {teller} left"
    }

    between(title, [teller, person], :knows(teller, secret), learned, history)
  })

  tellings
    + [between("{person} discovers {secret}", [person], :unaware(person, secret), learned, history)]
}

fn ways_to_get(person: Str, object: Str, history: [Fact]) -> List<Scene> {
  gained = Fact.holds(person, object)
  holder = holder_of(history, object)
  titles: List<Text> = match holder {
    _ if is_true(history, :dead(person)) => ["{person} is laid to rest with {object}"]
    none => ["{person} finds {object}"]
    some(other) if is_true(history, :dead(other)) => [
      "{person} recovers {object} from {other}'s body",
    ]
    some(other) => ["{other} gives {object} to {person}", "{person} takes {object} from {other}"]
  }

  titles.map(title => match holder {
    none => between(title, [person], :unclaimed(object), gained, history)
    some(other) => between(title, [other, person], :holds(other, object), gained, history)
  })
}

// A bridge that concerns these people. The living are in it, and it needs the rest to be dead.
fn between(title: Str, people: [Name], need: Fact, outcome: Fact, history: [Fact]) -> Scene {
  living = people.filter(person => is_true(history, :alive(person)))
  deaths = people.filter(person => not living.has(person)).map(person => Fact.dead(person))
  bridge(title, living, deaths + [need], outcome)
}
