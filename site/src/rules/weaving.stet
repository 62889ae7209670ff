// Where the scenes that a writer invents go among the original story's.
import json { Json }
import ./facts { SceneId }
import ./saga { Saga, has_distinct_ids }
import ./scenes { Scene }

// `after` is the original that it moves with. Those that share one are told in the order that
// they're listed. The scene's chapter comes from its place, so the one that's stored isn't used.
pub data OwnScene { after: SceneId, scene: Scene }

pub OwnScene is Json

pub fn has_scene(own: [OwnScene], id: SceneId) -> Bool { own.any(it => it.scene.id == id) }

pub spec fn lists(own: [OwnScene], scene: Scene) -> Bool {
  any it in own { it.scene == scene }
}

// If its original was deleted with no scene before it, it's ahead of them all.
fn OwnScene.position(self, saga: Saga) -> Int {
  if saga.position(@after) is some(at) { at } else { -1 }
}

fn in_order(saga: Saga, own: [OwnScene]) -> List<OwnScene> {
  claim result.size == own.size and every it: OwnScene { result.has(it) == own.has(it) }
  claim if has_fresh_ids(saga, own) { has_fresh_ids(saga, result) }

  own.sorted_by(it => it.position(saga))
}

// Each of the writer's scenes has an id that no other has, whether it's hers or the story's.
pub spec fn has_fresh_ids(saga: Saga, own: [OwnScene]) -> Bool {
  (every scene in saga.scenes { not has_scene(own, scene.id) }) and every later in 0..own.size {
    every earlier in 0..later { own[earlier].scene.id != own[later].scene.id }
  }
}

pub spec fn originals(scenes: [Scene], own: [OwnScene]) -> [Scene] {
  scenes.filter(scene => not has_scene(own, scene.id))
}

spec fn is_among(written: Scene, scenes: [Scene]) -> Bool {
  any scene in scenes { scene == Scene { ..written, chapter: scene.chapter } }
}

// The story's scenes with the writer's among them, none of which is ahead of the changed one. If
// that has been deleted, hers all come last.
pub fn woven(saga: Saga, changed: SceneId, own: [OwnScene]) -> List<Scene> {
  claim if has_fresh_ids(saga, own) { originals(result, own) == saga.scenes }
  claim if has_fresh_ids(saga, own) and has_distinct_ids(saga) {
    has_distinct_ids(Saga { ..saga, scenes: result })
  }

  claim result.size == saga.scenes.size + own.size
  claim every it in own { is_among(it.scene, result) }

  claim if saga.position(changed) is some(at) { result[..=at] == saga.scenes[..=at] }

  var all = copy saga.scenes
  first = if saga.position(changed) is some(at) { Int(at) } else { saga.scenes.size - 1 }

  // Working from the end leaves the positions of the earlier originals as they are.
  ordered = in_order(saga, own)
  for index, it in reverse ordered {
    invariant every done in ordered[index..] { is_among(done.scene, all) }
    invariant every scene in all {
      saga.scenes.has(scene) or has_scene(ordered[index..], scene.id)
    }

    invariant if has_fresh_ids(saga, own) and has_distinct_ids(saga) {
      has_distinct_ids(Saga { ..saga, scenes: all })
    }

    at = max(it.position(saga), first)
    all.insert(at + 1, Scene { ..it.scene, chapter: saga.scenes.get(at)?.chapter else 0 })
  }

  all
}

// Those that follow an original that's being deleted follow the one before it instead, behind any
// that are there already.
pub fn rehomed(saga: Saga, own: [OwnScene], deleted: SceneId) -> List<OwnScene> {
  claim every it in own { lists(result, it.scene) }

  after = if saga.position(deleted) is some(at) and at > 0 {
    saga.scenes[at - 1].id
  } else {
    deleted
  }

  own.filter(it => it.after != deleted)
    + own.filter(it => it.after == deleted).map(it => OwnScene { ..it, after })
}

// Adds or moves a scene, so that it comes straight after another. Returns none unless that's the
// changed scene, a later original or another of the writer's.
pub fn placed(
  saga: Saga,
  changed: SceneId,
  own: [OwnScene],
  scene: Scene,
  after: SceneId,
) -> List<OwnScene>? {
  claim if result is some(now) {
    lists(now, scene) and every it in own { it.scene.id == scene.id or lists(now, it.scene) }
  }

  var others = own.filter(it => it.scene.id != scene.id)
  if others.find_where(it => it.scene.id == after) is some(at) {
    others.insert(at + 1, OwnScene { after: others[at].after, scene })
    return others
  }

  first = try saga.position(changed)
  if (try saga.position(after)) < first { return none }

  // Those that would be ahead of the change would get in between, unless they follow it for good.
  if after == changed {
    others = in_order(saga, others)
      .map(it => if it.position(saga) < first { OwnScene { ..it, after } } else { it })
  }

  some([OwnScene { after, scene }] + others)
}
