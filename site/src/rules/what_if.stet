// A change to the story, and the answers that the writer has given about it so far.
import json { Json }
import ./change { Change }
import ./choices { Choice }
import ./facts { SceneId }

// `relied_on` has every earlier scene whose fate the answer took for granted, however indirectly.
pub data Answer { choice: Choice, relied_on: List<SceneId> }

pub data WhatIf { id: Int, change: Change, answers: Map<SceneId, Answer> = Map() }

pub WhatIf is Json

// Takes back the answer about a scene, and each answer that relied on it, but no other.
pub fn WhatIf.reopen(edit self, scene: SceneId) {
  claim every id, answer in old @answers {
    @answers.has(id) == (id != scene and not answer.relied_on.has(scene))
  }

  claim every id, answer in @answers { (old @answers).get(id) == answer }

  @answers.retain((id, answer) => id != scene and not answer.relied_on.has(scene))
}

pub fn WhatIf.record(edit self, scene: SceneId, take answer: Answer) {
  claim every id, other in @answers { id == scene or not other.relied_on.has(scene) }

  @reopen(scene)
  @answers[scene] = answer
}
