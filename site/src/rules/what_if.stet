// A change to the story, and the answers that the writer has given about it so far.
import json { Json }
import ./change { Change }
import ./choices { Choice }
import ./facts { SceneId }

// `relied_on` has every earlier scene whose fate the answer took for granted, however indirectly.
pub data Answer { choice: Choice, relied_on: List<SceneId> }

pub data WhatIf { id: Int, change: Change, answers: Map<SceneId, Answer> = Map() }

pub WhatIf is Json

// The answers that relied on this scene are gone, and those about other scenes are as they were.
pub spec fn is_revised(before: WhatIf, after: WhatIf, scene: SceneId) -> Bool {
  every id: SceneId {
    id == scene
      or if before.answers.get(id) is some(answer) and not answer.relied_on.has(scene) {
        after.answers.get(id) == answer
      } else {
        not after.answers.has(id)
      }
  }
}

pub fn WhatIf.reopen(edit self, scene: SceneId) {
  claim is_revised(old self, self, scene) and not @answers.has(scene)

  @answers.retain((id, answer) => id != scene and not answer.relied_on.has(scene))
}

pub fn WhatIf.record(edit self, scene: SceneId, answer: Answer) {
  claim is_revised(old self, self, scene) and @answers.get(scene) == answer

  @reopen(scene)
  @answers[scene] = answer
}
