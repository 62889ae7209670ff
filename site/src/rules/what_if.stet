// A change to the story, and the answers that the writer has given about it so far.
import json { Json }
import ./change { Change }
import ./choices { Choice }
import ./facts { SceneId }
import ./steps { Step }

// `relied_on` has every earlier scene whose fate the answer took for granted, however indirectly.
pub data Answer { choice: Choice, relied_on: List<SceneId> }

pub data WhatIf { id: Int, change: Change, answers: Map<SceneId, Answer> = Map() }

pub WhatIf is Json

// No other scene that relied on this one, in this timeline, has an answer any more.
pub spec fn is_revised(what_if: WhatIf, timeline: [Step], scene: SceneId) -> Bool {
  every step in timeline {
    if step.relies_on.has(scene) and step.original.id != scene {
      not what_if.answers.has(step.original.id)
    }
  }
}

// Of the other scenes, those that were settled without relying on this one have the answers that
// they had, and the rest have none.
pub spec fn keeps_other_answers(
  was: WhatIf,
  now: WhatIf,
  timeline: [Step],
  scene: SceneId,
) -> Bool {
  every step in timeline {
    if step.original.id != scene {
      now.answers.get(step.original.id) == match step.fate {
        :settled(_) if not step.relies_on.has(scene) => was.answers.get(step.original.id)
        else => none
      }
    }
  }
}

spec fn has_each_scene_once(timeline: [Step]) -> Bool {
  every later in 0..timeline.size {
    every earlier in 0..later { timeline[earlier].original.id != timeline[later].original.id }
  }
}

// Takes back the answer about a scene, and each answer that relied on it. Answers that have lapsed
// go too, or one could come back into force without the writer being asked.
pub fn WhatIf.reopen(edit self, timeline: [Step], scene: SceneId) {
  claim is_revised(self, timeline, scene) and not @answers.has(scene)
  claim if has_each_scene_once(timeline) { keeps_other_answers(old self, self, timeline, scene) }
  claim @id == old @id and @change == old @change

  @answers.retain((id, _) => id != scene and outlasts(timeline, id, scene))
}

fn outlasts(timeline: [Step], id: SceneId, revised: SceneId) -> Bool {
  timeline.all(
    step => step.original.id != id or (step.fate is :settled(_) and not step.relies_on.has(revised))
  )
}

pub fn WhatIf.record(edit self, timeline: [Step], scene: SceneId, answer: Answer) {
  claim is_revised(self, timeline, scene) and @answers.get(scene) == answer
  claim if has_each_scene_once(timeline) { keeps_other_answers(old self, self, timeline, scene) }
  claim @id == old @id and @change == old @change

  @reopen(timeline, scene)
  @answers[scene] = answer
}
