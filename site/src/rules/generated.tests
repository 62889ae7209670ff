// Random stories, and a writer who answers at random, for other tests to use.
import random
import ./bridges { gaps }
import ./change { Change, Twist }
import ./choices { Cause, Choice, is_motive }
import ./facts { Fact, SceneId, holder_of, is_true, latest }
import ./recasting { workable_recasts }
import ./saga { Saga }
import ./scenes { Scene, distinct, history_after }
import ./steps { Step }
import ./timeline { revised_history }

pub type Writer { dice: random.Rng }

pub fn Writer.new(seed: u64) -> Writer { Writer { dice: random.new(seed) } }

pub fn Writer.below(edit self, count: Int) -> Int { @dice.below(count) }

pub fn Writer.pick<T: Copy + Owned>(edit self, items: [T]) -> T { items[@dice.below(items.size)] }

// Up to this many of the items, each once.
pub fn Writer.pick_few<T: Equal + Copy + Owned>(edit self, items: [T], most: Int) -> List<T> {
  var picked = List<T>()
  if items.is_empty() { return picked }
  for _ in 0..@below(most + 1) { picked.push(@pick(items)) }
  distinct(picked)
}

// As in the page's forms, a later fact replaces one that it contradicts.
fn Writer.pick_facts(edit self, facts: [Fact], most: Int) -> List<Fact> {
  picked = @pick_few(facts, most)
  picked.filter(fact => latest(picked, fact.topic()) == fact)
}

// A story with no plot holes. It has few names, so that its scenes depend on each other.
pub fn Writer.invent_saga(edit self) -> Saga {
  var saga = Saga {
    title: "Generated",
    people: ["Ann", "Bo", "Cy", "Di"],
    objects: ["the key", "the map"],
    secrets: ["the code", "the plan"],
  }

  saga.opening = @pick_facts(saga.possible_facts([]).filter(fact => not fact.is_assumed()), 5)
  for id in 1..=14 {
    saga.scenes.push(@invent_scene(saga, saga.scenes.size, id, chapter: id / 3))
  }

  saga
}

// A scene that could be told after the story's first `count` scenes.
pub fn Writer.invent_scene(
  edit self,
  saga: Saga,
  count: Int,
  id: SceneId,
  chapter: Int = 0,
) -> Scene {
  history = history_after(saga.opening, saga.scenes[..count])
  possible = saga.possible_facts([])
  standing = (possible + history).filter(fact => is_true(history, fact))
  loop {
    outcomes = @pick_facts(possible, 3)
    var needs =
      @pick_facts(standing, 2) + @pick_facts(history.filter(fact => is_true(history, fact)), 2)
    for outcome in outcomes {
      if outcome.topic() is :holder(object) and holder_of(history, object) is some(holder) {
        needs.push(:holds(holder, object))
      }
    }

    cast = @pick_few(saga.people, 2)
    scene = Scene { id, chapter, title: "Scene {id}", cast, needs: distinct(needs), outcomes }
    if scene.doubts(history).is_empty() { return scene.with_users_cast() }
  }
}

pub fn Writer.invent_change(edit self, saga: Saga) -> Change {
  scene = @pick(saga.scenes[..4])
  twist =
    Twist.goes_differently(@pick_few(scene.outcomes, 4), @pick_facts(saga.possible_facts([]), 3))
  proposed = Change { scene: scene.id, twist: @pick([twist, twist, :never_happens]) }
  if proposed.obstacle(saga) is none {
    proposed
  } else {
    Change { ..proposed, twist: :never_happens }
  }
}

// One of the choices that the page would suggest for the scene that follows these steps.
pub fn Writer.choose(edit self, story: Saga, before: [Step]) -> Choice {
  (scene, history) = (story.scenes[before.size], revised_history(story, before))
  var offered = workable_recasts(scene, story.people, history).map(swaps => Choice.recast(swaps))
  offered.push(:drop)

  earlier = before.filter(step => not step.told.is_empty()).map(step => step.original.id)
  var causes = List<Cause>()
  for gap in gaps(scene, story.people, history) {
    if gap.bridges.is_empty() { return @pick(offered) }
    if is_motive(gap.need) and not earlier.is_empty() and @below(2) == 0 {
      causes.push(Cause { need: gap.need, source: :earlier_scene(@pick(earlier)) })
    } else {
      note: Text = "{@pick(story.people)} has idea {@below(100)}."
      bridge = Scene { ..@pick(gap.bridges), summary: if @below(4) == 0 { "" } else { note } }
      causes.push(Cause { need: gap.need, source: :new_scene(bridge) })
    }
  }

  other = @pick(offered)
  @pick([Choice.supply(causes), other])
}
