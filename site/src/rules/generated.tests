// Random stories, and a writer who answers at random, for other tests to use.
import random
import ./bridges { gaps }
import ./change { Change, Twist }
import ./choices { Cause, Choice }
import ./facts { Fact, is_true }
import ./recasting { workable_recasts }
import ./saga { Saga }
import ./scenes { Scene, distinct, history_after }

pub type Writer { dice: random.Rng }

pub fn Writer.new(seed: u64) -> Writer { Writer { dice: random.new(seed) } }

pub fn Writer.pick<T: Copy + Owned>(edit self, items: [T]) -> T { items[@dice.below(items.size)] }

// A story with no plot holes. It has few names, so that its scenes depend on each other.
pub fn Writer.invent_saga(edit self) -> Saga {
  var story = Saga {
    title: "Generated",
    people: ["Ann", "Bo", "Cy", "Di"],
    objects: ["the key", "the map"],
    secrets: ["the code", "the plan"],
  }

  while story.scenes.size < 14 {
    history = history_after(story.opening, story.scenes)
    standing = (story.possible_facts([]) + history).filter(fact => is_true(history, fact))
    id = story.scenes.size + 1
    scene = Scene {
      id,
      chapter: id,
      title: "Scene {id}",
      cast: [@pick(story.people)].filter(person => is_true(history, :alive(person))),
      needs: distinct([@pick(standing), @pick(standing)]),
      outcomes: [@pick(story.possible_facts([]))],
    }

    if scene.doubts(history).is_empty() { story.scenes.push(scene) }
  }

  story
}

pub fn Writer.invent_change(edit self, story: Saga) -> Change {
  scene = @pick(story.scenes[..4])
  twist = Twist.goes_differently(scene.outcomes, [@pick(story.possible_facts([]))])
  proposed = Change { scene: scene.id, twist: @pick([twist, :never_happens]) }
  if proposed.obstacle(story) is none {
    proposed
  } else {
    Change { ..proposed, twist: :never_happens }
  }
}

// One of the choices that the page would suggest.
pub fn Writer.choose(edit self, story: Saga, scene: Scene, history: [Fact]) -> Choice {
  var offered = workable_recasts(scene, story.people, history).map(swaps => Choice.recast(swaps))
  offered.push(:drop)

  var causes = List<Cause>()
  for gap in gaps(scene, story.people, history) {
    if gap.bridges.is_empty() { return @pick(offered) }
    causes.push(Cause { need: gap.need, source: :new_scene(@pick(gap.bridges)) })
  }

  other = @pick(offered)
  @pick([Choice.supply(causes), other])
}
