// One scene of a what-if, with all that its card and its forms have to know about where it stands.
import ./facts { Fact, SceneId }
import ./saga { Saga }
import ./scenes { Scene }
import ./steps { Step }
import ./timeline { revised_history }
import ./titles { Titles, revised_titles }
import ./what_if { WhatIf }

pub type Visit {
  pub readonly what_if: WhatIf,
  pub readonly timeline: List<Step>,
  pub readonly titles: Titles,
  pub readonly at: Int,
  pub readonly history: List<Fact>,  // What the revised story has established before the scene.
}

// `timeline` has to be the what-if's.
pub fn Visit.new(saga: Saga, what_if: WhatIf, timeline: List<Step>, at: Int) -> Visit {
  history = revised_history(saga, timeline[..at])
  Visit { what_if, timeline, titles: revised_titles(timeline), at, history }
}

pub fn Visit.step(self) -> read Step { @timeline[@at] }

pub fn Visit.original(self) -> read Scene { @timeline[@at].original }

pub fn Visit.id(self) -> SceneId { @original().id }

pub fn Visit.before(self) -> [Step] { @timeline[..@at] }
