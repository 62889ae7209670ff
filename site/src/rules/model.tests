// A plain model of a what-if, written from SPEC.md and README.md. It uses the rules' types and none
// of their functions. Where they search back through a history, it carries a world forward, along
// with the decisions that each thing in that world has come to depend on.
import json
import ./change { Change }
import ./choices { Cause, Choice }
import ./facts { Fact, Name, SceneId }
import ./outline { Mark }
import ./recasting { Swap }
import ./saga { Saga }
import ./scenes { Scene }

pub type World {
  dead: Set<Name> = Set(),
  holders: Map<Name, Name> = Map(),
  known: Set<(Name, Name)> = Set(),
  past: Set<SceneId> = Set(),
}

pub fn World.new(saga: Saga) -> World {
  var world = World {}
  for fact in saga.opening { world.make(fact) }
  world
}

pub fn World.has(self, fact: Fact) -> Bool {
  match fact {
    :alive(person) => not @dead.has(person)
    :dead(person) => @dead.has(person)
    :holds(person, object) => @holders.get(object) == person
    :unclaimed(object) => not @holders.has(object)
    :knows(person, secret) => @known.has((person, secret))
    :unaware(person, secret) => not @known.has((person, secret))
    :happened(id) => @past.has(id)
  }
}

fn World.make(edit self, fact: Fact) {
  match fact {
    :alive(person) => _ = @dead.swap_remove(person)
    :dead(person) => _ = @dead.add(person)
    :holds(person, object) => @holders[object] = person
    :unclaimed(object) => _ = @holders.swap_remove(object)
    :knows(person, secret) => _ = @known.add((person, secret))
    :unaware(person, secret) => _ = @known.swap_remove((person, secret))
    :happened(id) => _ = @past.add(id)
  }
}

pub fn World.play(edit self, scene: Scene) {
  for fact in gives(scene) { @make(fact) }
}

pub fn World.allows(self, scenes: [Scene]) -> Bool {
  var world = self
  for scene in scenes {
    if not wants(scene).all(fact => world.has(fact)) { return false }
    world.play(scene)
  }

  true
}

fn subject(fact: Fact) -> Text {
  match fact {
    :alive(person) | :dead(person) => "whether {person} lives"
    :holds(_, object) | :unclaimed(object) => "who has {object}"
    :knows(person, secret) | :unaware(person, secret) => "whether {person} knows {secret}"
    :happened(id) => "whether {id} happened"
  }
}

fn gives(scene: Scene) -> List<Fact> { scene.outcomes + [Fact.happened(scene.id)] }

fn wants(scene: Scene) -> List<Fact> {
  var wanted = scene.needs + scene.cast.map(person => Fact.alive(person))
  for need in scene.needs {
    if need is :holds(user, _) | :knows(user, _) and not scene.needs.has(:dead(user)) {
      wanted.push(:alive(user))
    }
  }

  for outcome in scene.outcomes {
    match outcome {
      :dead(person) | :knows(person, _) | :unaware(person, _) => wanted.push(:alive(person))
      :holds(person, _) if not scene.needs.has(:dead(person)) => wanted.push(:alive(person))
      else => {}
    }

    is_handed_over = scene.needs.any(need => subject(need) == subject(outcome))
    if outcome is :holds(_, object) | :unclaimed(object) and not is_handed_over {
      wanted.push(:unclaimed(object))
    }
  }

  wanted
}

fn altered(change: Change, original: Scene, world: World) -> List<Scene> {
  :goes_differently(struck, added) = change.twist else return []
  var scene = original
  scene.outcomes.retain(fact => not struck.has(fact))
  for fact in added {
    scene.outcomes.retain(other => subject(other) != subject(fact))
    scene.outcomes.push(fact)
    if concerns(fact) is some(person) and world.has(:alive(person)) { scene.cast.push(person) }
    if fact is :holds(_, object) | :unclaimed(object)
        and world.holders.get(object) is some(holder) {
      scene.needs.push(:holds(holder, object))
      if world.has(:alive(holder)) {
        scene.cast.push(holder)
      } else {
        scene.needs.push(:dead(holder))
      }
    }
  }

  if world.allows([scene]) { [scene] } else { [] }
}

fn concerns(fact: Fact) -> Name? {
  match fact {
    :alive(who) | :dead(who) | :holds(who, _) | :knows(who, _) | :unaware(who, _) => who
    else => none
  }
}

fn player(part: Name, swaps: [Swap]) -> Name {
  for swap in swaps {
    if swap.from == part { return swap.to }
  }

  part
}

fn replayed(facts: [Fact], swaps: [Swap]) -> List<Fact> {
  facts.map(fact => match fact {
    :alive(part) => Fact.alive(player(part, swaps))
    :dead(part) => :dead(player(part, swaps))
    :holds(part, object) => :holds(player(part, swaps), object)
    :knows(part, secret) => :knows(player(part, swaps), secret)
    :unaware(part, secret) => :unaware(player(part, swaps), secret)
    else => fact
  })
}

// Returns none if someone would have two parts.
fn revised(choice: Choice, original: Scene) -> List<Scene>? {
  match choice {
    :drop => List<Scene>()
    :supply(causes) => supplied(causes, original)
    :recast(swaps) => {
      parts = Set.of(original.cast + (original.needs + original.outcomes).filter_map(concerns))
      var players = Set<Name>()
      for part in parts { players.add(player(part, swaps)) }
      if players.size < parts.size { return none }
      cast = original.cast.map(part => player(part, swaps))
      (needs, outcomes) = (replayed(original.needs, swaps), replayed(original.outcomes, swaps))
      some([Scene { ..original, cast, needs, outcomes }])
    }
  }
}

fn supplied(causes: [Cause], original: Scene) -> List<Scene> {
  var scenes = List<Scene>(), scene = original, reasons = List<Fact>()
  for cause in causes {
    var is_replaced = cause.need is :happened(_) | :dead(_) | :unaware(_, _)
    match cause.source {
      :earlier_scene(id) => reasons.push(:happened(id))
      :new_scene(bridge) => {
        scenes.push(Scene { ..bridge, chapter: original.chapter })
        if bridge.outcomes.has(cause.need) { is_replaced = false }
      }
    }

    if is_replaced { scene.needs.retain(need => need != cause.need) }
  }

  scene.needs.append(reasons)
  scenes + [scene]
}

// What becomes of one scene.
pub data Verdict { id: SceneId, mark: Mark, told: List<Scene>, relies_on: Set<SceneId> }

pub data Decision { choice: Choice, relied_on: Set<SceneId> }
pub data Note { scene: SceneId, need: Fact, words: Text }
pub Note is json.Json

// `followers` has the writer's scenes after each original, and under 0 those before them all.
pub data Model {
  change: Change,
  decisions: Map<SceneId, Decision> = Map(),
  notes: List<Note> = [],
  followers: Map<SceneId, List<Scene>> = Map(),
}

pub fn Model.own(self) -> List<Scene> { @followers.values().flat_map(scenes => copy scenes) }

fn Model.is_own(self, id: SceneId) -> Bool { @own().any(scene => scene.id == id) }

// The story's scenes with the writer's among them, which are held back until the change has come.
pub fn Model.running_order(self, saga: Saga) -> List<Scene> {
  var scenes = List<Scene>(), held = copy (@followers.get(0) else []), has_changed = false
  for original in saga.scenes {
    scenes.push(original)
    held.extend(@followers.get(original.id) else [])
    if original.id == @change.scene or original == saga.scenes.last() { has_changed = true }
    if has_changed {
      for scene in held { scenes.push(Scene { ..scene, chapter: original.chapter }) }
      held.clear()
    }
  }

  scenes
}

// The revised story, as far as it has been read.
type Reading {
  world: World,
  behind: Map<Text, List<SceneId>> = Map(),
  verdicts: List<Verdict> = [],
}

fn Reading.relied_on_by(self, scenes: [Scene]) -> Set<SceneId> {
  Set.of(scenes.flat_map(wants).flat_map(fact => copy (@behind.get(subject(fact)) else [])))
}

fn Reading.has_open(self, ids: Set<SceneId>) -> Bool {
  @verdicts.any(verdict => verdict.mark is :in_doubt | :waiting and ids.has(verdict.id))
}

// Returns none unless the choice would settle the next scene.
fn Reading.settle(self, original: Scene, choice: Choice) -> Verdict? {
  told = try revised(choice, original)
  relies_on = @relied_on_by([original] + told)
  if @has_open(relies_on) or not @world.allows(told) { return none }
  mark: Mark = match choice {
    :drop => :dropped
    :recast(_) => :recast
    :supply(_) => :supplied
  }

  Verdict { id: original.id, mark, told, relies_on }
}

fn Reading.judge(self, original: Scene, model: Model) -> Verdict {
  (id, relies_on) = (original.id, @relied_on_by([original]))
  if id == model.change.scene {
    return Verdict { id, mark: :altered, told: altered(model.change, original, @world), relies_on }
  }

  if @has_open(relies_on) { return Verdict { id, mark: :waiting, told: [], relies_on } }
  if @world.allows([original]) {
    return Verdict { id, mark: :as_written, told: [original], relies_on }
  }

  if model.decisions.get(id) is some(decision)
      and @settle(original, decision.choice) is some(settled)
      and settled.relies_on == decision.relied_on {
    return settled
  }

  Verdict { id, mark: :in_doubt, told: [], relies_on }
}

fn Model.read(self, saga: Saga, count: Int) -> Reading {
  var reading = Reading { world: World(saga) }
  for original in @running_order(saga)[..count] {
    verdict = reading.judge(original, self)
    var passed_on = List<SceneId>()
    for id in verdict.relies_on { passed_on.push(id) }
    if verdict.mark != :as_written or @is_own(original.id) { passed_on.push(original.id) }

    // What the original would have given now depends on this too, and what's given only on this.
    for fact in gives(original) {
      reading.behind.get_or_insert(subject(fact), []).extend(passed_on)
    }

    for scene in verdict.told {
      for fact in gives(scene) { reading.behind[subject(fact)] = passed_on }
      reading.world.play(scene)
    }

    reading.verdicts.push(verdict)
  }

  reading
}

pub fn Model.verdicts(self, saga: Saga) -> List<Verdict> {
  @read(saga, @running_order(saga).size).verdicts
}

// Only the answers that are in force, and don't rely on this scene, are kept.
pub fn Model.reopen(edit self, saga: Saga, id: SceneId) {
  for verdict in @verdicts(saga) {
    is_in_force = verdict.mark is :dropped | :recast | :supplied
    if verdict.id == id or verdict.relies_on.has(id) or not is_in_force {
      _ = @decisions.swap_remove(verdict.id)
    }
  }
}

// Returns false if the choice is refused.
pub fn Model.answer(edit self, saga: Saga, at: Int, choice: Choice) -> Bool {
  (reading, original) = (@read(saga, at), @running_order(saga)[at])
  if reading.judge(original, self).mark != :in_doubt { return false }
  settled = reading.settle(original, choice) else return false
  @reopen(saga, original.id)
  @decisions[original.id] = Decision { choice, relied_on: settled.relies_on }
  @take_notes(original.id, choice)
  true
}

fn Model.take_notes(edit self, id: SceneId, choice: Choice) {
  :supply(causes) = choice else return
  for cause in causes {
    :new_scene(bridge) = cause.source else continue
    @notes.retain(note => note.scene != id or note.need != cause.need)
    if bridge.summary != "" {
      @notes.push(Note { scene: id, need: cause.need, words: bridge.summary })
    }
  }
}

// An edit has to pass as a first answer, and is one unless it changes nothing but notes. Returns
// false if it's refused.
pub fn Model.amend(edit self, saga: Saga, at: Int, choice: Choice) -> Bool {
  id = @running_order(saga)[at].id
  is_in_force = @verdicts(saga)[at].mark is :dropped | :recast | :supplied
  var afresh = self
  afresh.reopen(saga, id)
  if not afresh.answer(saga, at, choice) { return false }

  if is_in_force
      and edit @decisions.get(id) is some(given)
      and says_the_same(given.choice, choice) {
    given.choice = choice
    @take_notes(id, choice)
  } else {
    self = afresh
  }

  true
}

fn says_the_same(first: Choice, second: Choice) -> Bool {
  (:supply(was), :supply(now)) = (first, second) else return first == second
  if was.size != now.size { return false }
  for at, cause in was {
    is_alike = match (cause.source, now[at].source) {
      (:new_scene(one), :new_scene(other)) => one == Scene { ..other, summary: one.summary }
      (one, other) => one == other
    }

    if cause.need != now[at].need or not is_alike { return false }
  }

  true
}

// The scene has been deleted, or no longer works in the way that it did.
pub fn Model.forget(edit self, edited: SceneId) {
  @decisions.retain((id, decision) => id != edited and not decision.relied_on.has(edited))
}

pub fn Model.delete(edit self, saga: Saga, id: SceneId) {
  for about, decision in copy @decisions {
    :supply(causes) = decision.choice else continue
    for cause in causes {
      if cause.source is :earlier_scene(reason) and reason == id { @forget(about) }
    }
  }

  @forget(id)
  @notes.retain(note => note.scene != id)
  for _, edit scenes in @followers {
    scenes.retain(scene => scene.id != id)
    for edit scene in scenes { scene.needs.retain(need => need != :happened(id)) }
  }

  orphans = @followers.swap_remove(id) else return
  var previous = 0
  for original in saga.scenes {
    if original.id == id { break }
    previous = original.id
  }

  @followers.get_or_insert(previous, []).extend(orphans)
}

pub fn Model.rewrite(edit self, written: Scene) {
  for _, edit scenes in @followers {
    for edit scene in scenes {
      if scene.id == written.id { scene = written }
    }
  }
}

pub fn Model.put(edit self, saga: Saga, scene: Scene, after: SceneId) {
  for _, edit scenes in @followers { scenes.retain(other => other.id != scene.id) }
  for _, edit scenes in @followers {
    if scenes.find_where(other => other.id == after) is some(at) {
      return scenes.insert(at + 1, scene)
    }
  }

  var run: List<Scene> = [scene]
  if after == @change.scene {
    for id in [0] + saga.scenes.map(original => original.id) {
      if id == after { break }
      run.extend(@followers.swap_remove(id) else [])
    }
  }

  run.extend(@followers.get(after) else [])
  @followers[after] = run
}

// The names in generated stories are never a part of anything else.
pub fn Model.rename(edit self, from: Str, to: Str) {
  @change = json.decode<Change>(json.encode(@change).replace(from, to))
  @notes = json.decode<List<Note>>(json.encode(@notes).replace(from, to))
  for _, edit scenes in @followers {
    scenes = json.decode<List<Scene>>(json.encode(scenes).replace(from, to))
  }

  for _, edit decision in @decisions {
    decision.choice = json.decode<Choice>(json.encode(decision.choice).replace(from, to))
  }
}
