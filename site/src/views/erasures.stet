// The other answers that settling, revising or editing the one about a scene would erase.
import ../rules/answering { erased }
import ../rules/facts { SceneId }
import ../rules/steps { Step }
import ../rules/titles { Titles }
import ../rules/what_if { WhatIf }
import ../rules/wording { listed }

// `updated` has to be the what-if that would be saved.
pub view Erasures(
  deed: Str,
  titles: Titles,
  what_if: WhatIf,
  timeline: [Step],
  updated: WhatIf,
  scene: SceneId,
) {
  live lost = erased(timeline, what_if, updated, scene).map(id => titles.quoted(id))

  if not @lost.is_empty() {
    noun = if @lost.size == 1 { "answer" } else { "answers" }
    <p class="danger">"{deed} would erase your {noun} about {listed(@lost)}."</p>
  }
}
