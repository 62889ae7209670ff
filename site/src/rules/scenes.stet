// A scene, what it requires of the story so far, and what it adds to that story.
import json { Json }
import ./facts { Fact, Name, SceneId, Topic, is_true, stands }

pub data Scene {
  id: SceneId,
  chapter: Int,
  title: Text,
  summary: Text = "",
  cast: List<Name> = [],
  needs: List<Fact> = [],
  outcomes: List<Fact> = [],
}

pub Scene is Json

// Whoever uses an object or a secret has to be alive, unless the scene needs them to be dead.
pub fn Scene.living_user(self, need: Fact) -> Name? {
  person = try need.person()
  if need is :holds(_, _) | :knows(_, _) and not @needs.has(:dead(person)) { person } else { none }
}

fn Scene.living_users(self) -> List<Name> { @needs.filter_map(need => @living_user(need)) }

pub fn Scene.with_users_cast(self) -> Scene {
  Scene { ..self, cast: distinct(@cast + @living_users()) }
}

// Deleting a scene takes it off the scenes that it caused.
pub fn Scene.without_cause(self, deleted: SceneId) -> Scene {
  claim result == Scene { ..self, needs: result.needs }
  claim every need: Fact {
    result.needs.has(need) == (@needs.has(need) and need != :happened(deleted))
  }

  Scene { ..self, needs: @needs.filter(need => need != :happened(deleted)) }
}

// What has to be so for an outcome to be possible, though the scene doesn't list it. Only the
// living can gain, learn or die, though a scene about someone dead can leave an object with them.
pub fn Scene.life_implied_by(self, outcome: Fact) -> Fact? {
  person = try outcome.person()
  is_burial = outcome is :holds(_, _) and @needs.has(:dead(person))
  if outcome is :alive(_) or is_burial { none } else { :alive(person) }
}

// A scene that moves an object without saying who had it can only pick up one that nobody has.
pub fn Scene.whereabouts_implied_by(self, outcome: Fact) -> Fact? {
  :holder(object) = outcome.topic() else return none
  if @needs.any(need => need.topic() == outcome.topic()) { none } else { :unclaimed(object) }
}

pub spec fn requires(scene: Scene, fact: Fact) -> Bool {
  scene.needs.has(fact)
    or (any person in scene.cast { fact == :alive(person) })
    or (any need in scene.needs { fact is :alive(person) and scene.living_user(need) == person })
    or (any outcome in scene.outcomes { scene.life_implied_by(outcome) == fact })
    or (any outcome in scene.outcomes { scene.whereabouts_implied_by(outcome) == fact })
}

pub fn Scene.requirements(self) -> List<Fact> {
  claim every fact: Fact { result.has(fact) == requires(self, fact) }

  living = (@cast + @living_users()).map(person => Fact.alive(person))
  lives = @outcomes.filter_map(outcome => @life_implied_by(outcome))
  whereabouts = @outcomes.filter_map(outcome => @whereabouts_implied_by(outcome))
  distinct(living + lives + @needs + whereabouts)
}

pub fn distinct<T: Equal + Copy>(items: [T]) -> List<T> {
  claim every item: T { result.has(item) == items.has(item) }
  claim every later in 0..result.size {
    every earlier in 0..later { result[earlier] != result[later] }
  }

  var found = List<T>()
  for item in items {
    if not found.has(item) { found.push(item) }
  }

  found
}

pub spec fn can_happen(history: [Fact], scene: Scene) -> Bool {
  every fact: Fact {
    if requires(scene, fact) { stands(history, fact) }
  }
}

// The requirements that this history doesn't meet.
pub fn Scene.doubts(self, history: [Fact]) -> List<Fact> {
  claim every fact: Fact {
    result.has(fact) == (requires(self, fact) and not stands(history, fact))
  }

  claim result.is_empty() == can_happen(history, self)

  @requirements().filter(fact => not is_true(history, fact))
}

pub spec fn established(scene: Scene) -> [Fact] { scene.outcomes + [Fact.happened(scene.id)] }

pub fn Scene.results(self) -> List<Fact> {
  claim result == established(self)

  @outcomes + [Fact.happened(@id)]
}

pub spec fn says_something_of(scene: Scene, topic: Topic) -> Bool {
  any fact in established(scene) { fact.topic() == topic }
}

pub fn Scene.bears_on(self, topic: Topic) -> Bool {
  claim result == says_something_of(self, topic)

  topic == :event(@id) or @outcomes.any(outcome => outcome.topic() == topic)
}

// The history once these scenes have been told.
pub spec fn told(opening: [Fact], scenes: [Scene]) -> [Fact] {
  opening + scenes.flat_map(scene => established(scene))
}

pub fn history_after(opening: [Fact], scenes: [Scene]) -> List<Fact> {
  claim result == told(opening, scenes)

  var history: List<Fact> = opening
  for scene in scenes { history.append(scene.results()) }
  history
}

// Each scene has all that it requires, from the opening and the scenes before it.
pub spec fn is_sound(opening: [Fact], scenes: [Scene]) -> Bool {
  every at in 0..scenes.size { can_happen(told(opening, scenes[..at]), scenes[at]) }
}

// The doubts of the first scene that can't happen when these are told in turn.
pub fn first_doubts(opening: [Fact], scenes: [Scene]) -> List<Fact> {
  claim result.is_empty() == is_sound(opening, scenes)

  var history: List<Fact> = opening
  for at, scene in scenes {
    invariant history == told(opening, scenes[..at])

    doubts = scene.doubts(history)
    if not doubts.is_empty() { return doubts }
    history.append(scene.results())
  }

  []
}
