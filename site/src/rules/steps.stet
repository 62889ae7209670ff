// What becomes of each scene, whether it's the story's or the writer's, and which earlier decisions
// that relies on. A timeline has a step for each scene, and `before` is the part ahead of one.
import ./choices { Choice }
import ./facts { Fact, SceneId, Topic }
import ./scenes { Scene, distinct, requires, says_something_of }

pub type Fate =
  | as_written
  | altered  // It's the scene that the writer changed.
  | settled(Choice)
  | in_doubt
  | waiting  // It relies on an earlier scene that's open, whose answer may save or endanger it.

pub data Step {
  original: Scene,
  is_own: Bool,  // The writer added it, and `original` is how she wrote it.
  fate: Fate,
  told: List<Scene>,   // The scenes that the revised story has in the original's place.
  doubts: List<Fact>,  // What the original requires, and no longer has.
  relies_on: List<SceneId>,
}

pub fn Step.is_open(self) -> Bool { @fate is :in_doubt | :waiting }

// It's the original story's, as written. The writer's own scenes count as part of the change.
pub fn Step.is_unchanged(self) -> Bool { @fate is :as_written and not @is_own }

// The scene as it's now told, or the original if it isn't.
pub fn Step.scene(self) -> Scene { @told.last() else @original }

// The new scenes that lead up to it.
pub fn Step.bridges(self) -> [Scene] { @told[..max(@told.size - 1, 0)] }

pub fn Step.decides(self, topic: Topic) -> Bool {
  claim result == any scene in @told { says_something_of(scene, topic) }

  @told.any(scene => scene.bears_on(topic))
}

// A step also matters to a topic if it would have decided it, and now doesn't.
pub fn Step.matters_to(self, topic: Topic) -> Bool {
  claim result
    == (says_something_of(@original, topic)
      or any scene in @told { says_something_of(scene, topic) })

  @decides(topic) or @original.bears_on(topic)
}

// The decisions that anything which draws on this step relies on.
pub fn Step.decisions(self) -> List<SceneId> {
  if @is_unchanged() { @relies_on } else { @relies_on + [@original.id] }
}

pub fn position_in(timeline: [Step], scene: SceneId) -> Size? {
  timeline.find_where(step => step.original.id == scene)
}

// The positions of the steps that explain how a topic stands: the last to decide it, and any since
// that would have. The latest comes first.
pub fn sources(before: [Step], topic: Topic) -> List<Int> {
  claim every at in result { 0 <= at < before.size }
  claim every at in 0..before.size { result.has(at) == is_source(before, at, topic) }

  var found = List<Int>()
  for at, step in reverse before {
    if step.matters_to(topic) { found.push(at) }
    if step.decides(topic) { break }
  }

  found
}

// The position of the step to blame for a need that isn't met: the last that decided otherwise, or
// would have met it. A scene of the writer's that's left out may have done neither.
pub fn to_blame(before: [Step], need: Fact) -> Int? {
  sources(before, need.topic())
    .first_where(at => before[at].decides(need.topic()) or before[at].original.results().has(need))
}

pub spec fn is_source(before: [Step], at: Int, topic: Topic) -> Bool {
  0 <= at < before.size
    and before[at].matters_to(topic)
    and every later in at + 1..before.size { not before[later].decides(topic) }
}

// The decision about this scene is one of those behind the way that a topic stands.
pub spec fn is_behind(before: [Step], topic: Topic, decided: SceneId) -> Bool {
  any at in 0..before.size {
    is_source(before, at, topic)
      and (before[at].relies_on.has(decided)
        or (before[at].original.id == decided
          and (before[at].is_own or before[at].fate is not :as_written)))
  }
}

// A scene that came after these steps would rely on the decision about this other one.
pub spec fn relies(before: [Step], scene: Scene, decided: SceneId) -> Bool {
  any fact: Fact {
    requires(scene, fact) and is_behind(before, fact.topic(), decided)
  }
}

// The ids are all that these scenes would rely on and no more, each once and in order.
pub spec fn is_reliance(ids: [SceneId], before: [Step], scenes: [Scene]) -> Bool {
  is_ascending(ids) and every id: SceneId {
    ids.has(id) == any scene in scenes { relies(before, scene, id) }
  }
}

pub spec fn is_ascending(ids: [SceneId]) -> Bool {
  every later in 0..ids.size {
    every earlier in 0..later { ids[earlier] < ids[later] }
  }
}

pub proof fn reliance_is_unique(
  first: [SceneId],
  second: [SceneId],
  before: [Step],
  scenes: [Scene],
) {
  claim if is_reliance(first, before, scenes) and is_reliance(second, before, scenes) {
    first == second
  }

  if is_reliance(first, before, scenes) and is_reliance(second, before, scenes) {
    same_members_sorted(first, second, (a, b) => a < b)
  }
}

fn decisions_behind(before: [Step], topic: Topic) -> List<SceneId> {
  claim every id: SceneId { result.has(id) == is_behind(before, topic, id) }

  sources(before, topic).flat_map(at => before[at].decisions())
}

// The decisions that these scenes would rely on, if they came after these steps.
pub fn reliance(before: [Step], scenes: [Scene]) -> List<SceneId> {
  claim is_reliance(result, before, scenes)

  needs = scenes.flat_map(scene => scene.requirements())
  prove every fact: Fact {
    needs.has(fact) == any scene in scenes { requires(scene, fact) }
  }

  var ids = Set<SceneId>()
  for at, need in needs {
    invariant every id: SceneId {
      ids.has(id) == any done in needs[..at] { is_behind(before, done.topic(), id) }
    }

    ids.extend(decisions_behind(before, need.topic()))
  }

  ids.keys().sorted()
}

// The writer's scenes, among these steps, that last decide something that a scene requires.
pub fn own_providers(before: [Step], scene: Scene) -> List<Step> {
  deciding = scene.requirements().filter_map(need => sources(before, need.topic()).last())
  distinct(deciding)
    .sorted()
    .map(at => before[at])
    .filter(step => step.is_own and not step.told.is_empty())
}

// The scenes that have this fate in one timeline of a story, and didn't in an earlier one.
pub fn newly(fate: Fate, before: [Step], after: [Step]) -> List<SceneId> {
  already = before.filter(step => step.fate == fate).map(step => step.original.id)
  after
    .filter(step => step.fate == fate and not already.has(step.original.id))
    .map(step => step.original.id)
}

// The other scenes that were kept or settled in one timeline, and lose that fate in the next, from
// which the answer about this scene has been taken back.
pub fn unsettled_by(revised: SceneId, before: [Step], after: [Step]) -> List<Step> {
  var found = List<Step>()
  for at, step in before {
    if step.original.id != revised and not step.is_open() and after[at].fate != step.fate {
      found.push(step)
    }
  }

  found
}
