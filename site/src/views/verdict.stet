// Whether the answer in a form would be accepted, and what it would lead to.
import ../rules/facts { SceneId }
import ../rules/steps { Step }
import ../rules/timeline { follow }
import ../rules/titles { Titles }
import ../rules/what_if { WhatIf }
import ../store
import ./erasures { Erasures }
import ./forecast { Forecast }

pub type Verdict = undecided | refused(reason: Text) | accepted(WhatIf)

pub view VerdictText(
  deed: Str,
  titles: Titles,
  what_if: WhatIf,
  timeline: [Step],
  scene: SceneId,
  verdict: Verdict,
) {
  match verdict {
    :undecided => <p class="muted">"Make a choice to see what it would lead to."</p>
    :refused(reason) => <p class="danger">{reason}</p>
    :accepted(updated) => {
      <Forecast before={timeline} after={follow(store.saga, updated)}/>
      <Erasures
        deed={deed}
        titles={titles}
        what_if={what_if}
        timeline={timeline}
        updated={updated}
        scene={scene}
      />
    }
  }
}
