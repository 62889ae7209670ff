// The other answers that settling, revising or editing the one about a scene would erase.
import ../rules/answering { erased }
import ../rules/facts { SceneId }
import ../rules/saga { Saga }
import ../rules/what_if { WhatIf }
import ../rules/wording { listed, quoted }

// `updated` has to be the what-if that would be saved.
pub view Erasures(deed: Str, story: Saga, what_if: WhatIf, updated: WhatIf, scene: SceneId) {
  live lost = erased(story, what_if, updated, scene).map(id => quoted(story, id))

  if not @lost.is_empty() {
    noun = if @lost.size == 1 { "answer" } else { "answers" }
    <p class="danger">"{deed} would erase your {noun} about {listed(@lost)}."</p>
  }
}
