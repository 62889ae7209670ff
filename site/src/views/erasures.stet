// The other answers that settling, revising or editing the one about a scene would erase.
import ../rules/answering { erased }
import ../rules/visit { Visit }
import ../rules/what_if { WhatIf }
import ../rules/wording { listed }

// `updated` has to be the what-if that would be saved.
pub view Erasures(deed: Str, visit: Visit, updated: WhatIf) {
  live lost =
    erased(visit.timeline, visit.what_if, updated, visit.id()).map(id => visit.titles.quoted(id))

  if not @lost.is_empty() {
    noun = if @lost.size == 1 { "answer" } else { "answers" }
    <p class="danger">"{deed} would erase your {noun} about {listed(@lost)}."</p>
  }
}
