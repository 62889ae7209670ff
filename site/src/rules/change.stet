// The one event that a writer alters.
import json { Json }
import ./facts { Fact, SceneId, holder_of, is_true }
import ./saga { Saga }
import ./scenes { Scene, distinct, first_doubts, is_sound }

pub type Twist = never_happens | goes_differently(struck: List<Fact>, added: List<Fact>)
pub data Change { scene: SceneId, twist: Twist }

pub Change is Json

// What is told in place of the original scene.
pub fn Twist.scenes(self, original: Scene, history: [Fact]) -> List<Scene> {
  claim if self is :goes_differently(struck, added) {
    result[..] is [altered] and is_altered(altered, original, struck, added)
  } else {
    result.is_empty()
  }

  :goes_differently(struck, added) = self else return []
  kept = original.outcomes.filter(
    outcome => not struck.has(outcome) and not added.any(fact => fact.topic() == outcome.topic())
  )

  // An object that changes hands has to come from whoever has it, so they're drawn in too, or else
  // it comes from their body.
  handovers = added.filter_map(fact => handover(fact, history))
  drawn_in = (handovers + added).filter_map(fact => fact.person())
  bodies = handovers
    .filter_map(fact => fact.person())
    .map(holder => Fact.dead(holder))
    .filter(death => is_true(history, death))
  [
    Scene {
      ..original,
      cast: distinct(original.cast + drawn_in.filter(person => is_true(history, :alive(person)))),
      needs: distinct(original.needs + bodies + handovers),
      outcomes: kept + added,
    },
  ]
}

// It's the same scene, and needs all that it did. What comes of it is what was added, and whatever
// the original had that's neither struck out nor contradicted.
pub spec fn is_altered(altered: Scene, original: Scene, struck: [Fact], added: [Fact]) -> Bool {
  altered.id == original.id
    and altered.chapter == original.chapter
    and (every person in original.cast { altered.cast.has(person) })
    and (every need in original.needs { altered.needs.has(need) })
    and every fact: Fact {
      altered.outcomes.has(fact)
        == (added.has(fact)
          or (original.outcomes.has(fact)
            and not struck.has(fact)
            and every other in added { other.topic() != fact.topic() }))
    }
}

fn handover(outcome: Fact, history: [Fact]) -> Fact? {
  :holder(object) = outcome.topic() else return none
  :holds(try holder_of(history, object), object)
}

// Why a change can't be followed through a story.
pub type Obstacle = scene_is_gone | plot_holes | changes_nothing | impossible(need: Fact)

pub fn Change.obstacle(self, saga: Saga) -> Obstacle? {
  // A scene with a hole of its own would be asked about though the change never touched it.
  claim if result is none { is_sound(saga.opening, saga.scenes) }
  claim if result == :plot_holes { not is_sound(saga.opening, saga.scenes) }
  claim (result == :scene_is_gone) == not saga.scenes.any(scene => scene.id == @scene)

  original = saga.scene(@scene) else return :scene_is_gone
  if not first_doubts(saga.opening, saga.scenes).is_empty() { return :plot_holes }

  history = saga.history_before(@scene)
  altered = @twist.scenes(original, history)
  if first_doubts(history, altered).first() is some(need) { return :impossible(need) }
  if altered.any(scene => ends_alike(scene, original, history)) { return :changes_nothing }
  none
}

fn ends_alike(first: Scene, second: Scene, history: [Fact]) -> Bool {
  (after_first, after_second) = (history + first.outcomes, history + second.outcomes)
  (first.outcomes + second.outcomes).all(
    fact => is_true(after_first, fact) == is_true(after_second, fact)
  )
}

// Changes to start from: up to two each of the deaths, discoveries and handovers that a later scene
// depends on.
pub fn suggested_changes(saga: Saga) -> List<Change> {
  var deaths = List<Change>(), discoveries = List<Change>(), handovers = List<Change>()
  for at, scene in saga.scenes {
    for outcome in scene.outcomes {
      if not saga.scenes[at + 1..].any(later => later.needs.has(outcome)) { continue }
      change = Change { scene: scene.id, twist: :goes_differently([outcome], []) }
      if outcome is :dead(_) { deaths.push(change) }
      if outcome is :knows(_, _) { discoveries.push(change) }
      if outcome is :holds(_, _) { handovers.push(change) }
    }
  }

  [deaths, discoveries, handovers].flat_map(
    changes => changes[..min(2, changes.size)].filter(it => it.obstacle(saga) is none)
  )
}
