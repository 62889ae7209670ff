// The three ways in which a writer can settle a scene that's in doubt.
import json { Json }
import ./facts { Fact, Name, SceneId }
import ./recasting { Swap, doubled_up, is_recast, recast }
import ./scenes { Scene }

pub type Choice = drop | recast(List<Swap>) | supply(List<Cause>)

// Another cause for one thing that a scene needs.
pub data Cause { need: Fact, source: Source }
pub type Source = new_scene(Scene) | earlier_scene(SceneId)

pub Choice is Json

// A motive is why a scene happens, so another can replace it. A person, an object or a secret is
// how it happens, and nothing can replace those.
pub fn is_motive(need: Fact) -> Bool { need is :happened(_) | :dead(_) | :unaware(_, _) }

pub fn Choice.swaps(self) -> List<Swap> {
  if self is :recast(swaps) { swaps } else { [] }
}

pub fn Choice.causes(self) -> List<Cause> {
  if self is :supply(causes) { causes } else { [] }
}

pub fn Choice.gives_as_reason(self, scene: SceneId) -> Bool {
  claim result
    == (self is :supply(causes) and any cause in causes { cause.source == :earlier_scene(scene) })

  @causes().any(cause => cause.source == :earlier_scene(scene))
}

// All that the choice decides. A note is the summary of a new scene, and is only words.
pub fn Choice.without_notes(self) -> Choice {
  if self is :supply(causes) { :supply(causes.map(cause => cause.with_note(""))) } else { self }
}

pub spec fn differ_only_in_notes(first: Choice, second: Choice) -> Bool {
  (:supply(was), :supply(now)) = (first, second) else return first == second
  was.size == now.size and every at in 0..was.size {
    was[at].need == now[at].need and match (was[at].source, now[at].source) {
      (:new_scene(one), :new_scene(other)) => one == Scene { ..other, summary: one.summary }
      (one, other) => one == other
    }
  }
}

pub fn Cause.with_note(self, note: Str) -> Cause {
  :new_scene(scene) = @source else return self
  Cause { ..self, source: :new_scene(Scene { ..scene, summary: note }) }
}

// Someone to whom the choice would give two of the scene's parts.
pub fn Choice.doubled_up(self, original: Scene) -> Name? {
  if self is :recast(swaps) { doubled_up(original, swaps) } else { none }
}

pub fn Cause.new_scene(self) -> Scene? {
  if @source is :new_scene(scene) { scene } else { none }
}

fn Cause.new_need(self) -> Fact? {
  if @source is :earlier_scene(id) { :happened(id) } else { none }
}

// A cause either brings the need about, or gives the scene another motive in its place.
fn Cause.replaces(self, need: Fact) -> Bool {
  brings_it_about = @source is :new_scene(scene) and scene.outcomes.has(need)
  @need == need and is_motive(need) and not brings_it_about
}

fn with_causes(scene: Scene, causes: [Cause]) -> Scene {
  kept = scene.needs.filter(need => not causes.any(cause => cause.replaces(need)))
  Scene { ..scene, needs: kept + causes.filter_map(cause => cause.new_need()) }
}

// The title of a new scene that brings nothing about, and only gives this one a motive.
pub fn new_reason_for(scene: Scene) -> Text { "A new reason for “{scene.title}”" }

// New scenes go with the scene that they lead up to, which may have been moved or retitled since
// they were chosen.
fn bridges(causes: [Cause], served: Scene) -> List<Scene> {
  causes.filter_map(cause => cause.new_scene()).map(scene => Scene {
    ..scene,
    chapter: served.chapter,
    title: if scene.outcomes.is_empty() { new_reason_for(served) } else { scene.title },
  })
}

// The scenes that are told in place of the original, with any new ones first.
pub fn Choice.scenes(self, original: Scene) -> List<Scene> {
  claim result.is_empty() == (self is :drop)
  claim every scene in result { scene.chapter == original.chapter }

  claim if self is :recast(swaps) {
    result[..] is [revised] and is_recast(revised, original, swaps)
  }

  // Another cause changes nothing in the scene but its motives. In particular, none lets it off
  // needing an object or a secret.
  claim if self is :supply(_) {
    result.last() is some(kept)
      and kept == Scene { ..original, needs: kept.needs }
      and every need in original.needs {
        if need is :holds(_, _) | :knows(_, _) | :alive(_) | :unclaimed(_) { kept.needs.has(need) }
      }
  }

  claim if self is :supply(causes) {
    bridges(causes, original) returns _
      and with_causes(original, causes) returns _
      and result == bridges(causes, original) + [with_causes(original, causes)]
  }

  match self {
    :drop => []
    :recast(swaps) => [recast(original, swaps)]
    :supply(causes) => bridges(causes, original) + [with_causes(original, causes)]
  }
}

pub spec fn differ_only_in_summaries(first: [Scene], second: [Scene]) -> Bool {
  first.size == second.size and every at in 0..first.size {
    first[at] == Scene { ..second[at], summary: first[at].summary }
  }
}

pub proof fn notes_change_only_summaries(given: Choice, choice: Choice, original: Scene) {
  require differ_only_in_notes(given, choice)
  require given.scenes(original) returns _ and choice.scenes(original) returns _

  claim differ_only_in_summaries(given.scenes(original), choice.scenes(original))

  (:supply(was), :supply(now)) = (given, choice) else return
  causes_agree(was, now, was.size)

  prove was[..was.size] == was and now[..was.size] == now
  filter_same(
    original.needs,
    need => not was.any(cause => cause.replaces(need)),
    need => not now.any(cause => cause.replaces(need)),
  )
}

proof fn causes_agree(was: List<Cause>, now: List<Cause>, count: Int) {
  require differ_only_in_notes(:supply(was), :supply(now)) and 0 <= count <= was.size

  claim was[..count].filter_map(it => it.new_need()) == now[..count].filter_map(it => it.new_need())
  claim differ_only_in_summaries(
    was[..count].filter_map(it => it.new_scene()),
    now[..count].filter_map(it => it.new_scene()),
  )

  if count > 0 { causes_agree(was, now, count - 1) }
}
