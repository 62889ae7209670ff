// What a scene of the writer's leaves alone. Each `story` is the saga with her scenes in it.
import ./facts { SceneId }
import ./saga { Saga }
import ./steps { Step }
import ./timeline { is_timeline }
import ./timeline_lemmas { begin_alike, reliance_looks_back, same_answers_agree }
import ./what_if { WhatIf }

// A scene of the writer's changes nothing that comes before it. The two what-ifs differ only in
// that scene, wherever each has it, and in the answers that editing or deleting it discards.
pub proof fn her_scene_changes_nothing_before_it(
  story: Saga,
  what_if: WhatIf,
  timeline: [Step],
  other_story: Saga,
  other: WhatIf,
  other_timeline: [Step],
  scene: SceneId,
  count: Int,
) {
  require is_timeline(story, what_if, timeline) and is_timeline(other_story, other, other_timeline)
  require other.change == what_if.change and begin_alike(story, other_story, count)
  require every at in 0..count { story.scenes[at].id != scene }
  require every id: SceneId {
    id == scene
      or (other.is_own(id) == what_if.is_own(id)
        and (other.answers.get(id) == what_if.answers.get(id)
          or (not other.answers.has(id)
            and what_if.answers.get(id) is some(answer)
            and answer.relied_on.has(scene))))
  }

  claim other_timeline[..count] == timeline[..count]

  prove every earlier in 0..count { not timeline[earlier].relies_on.has(scene) } by {
    reliance_looks_back(story, what_if, timeline, earlier, scene)
  }

  same_answers_agree(story, what_if, timeline, other_story, other, other_timeline, count)
}
