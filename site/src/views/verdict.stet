// Whether the answer in a form would be accepted, what it would lead to, and saving it.
import ../rules/answering { Refusal }
import ../rules/choices { Choice }
import ../rules/facts { SceneId }
import ../rules/saga { Saga }
import ../rules/timeline { follow }
import ../rules/visit { Visit }
import ../rules/what_if { WhatIf }
import ../rules/wording { refusal_text }
import ../store
import ./erasures { Erasures }
import ./forecast { Forecast }

pub type Verdict = undecided | refused(Refusal) | accepted(WhatIf)

// `choice` is none until the form is filled in, and `rule` is `answered` or `amended`.
pub helper judging(
  visit: Visit,
  choice: Choice?,
  rule: fn(Saga, WhatIf, SceneId, Choice) -> WhatIf fails Refusal,
) {
  // The verdict leaves out her notes, so that typing one doesn't follow the whole story again.
  live decided = choice.map(it => it.without_notes())
  pub live verdict = judge(@decided)
  pub live is_accepted = @verdict is :accepted(_)

  fn judge(judged: Choice?) -> Verdict {
    updated = rule(
      store.saga,
      visit.what_if,
      visit.id(),
      judged else return :undecided,
    ) catch refusal {
      return :refused(refusal)
    }

    :accepted(updated)
  }

  // What's saved has to have her notes, so it's judged again with them. Returns false if it's
  // refused.
  pub fn save() -> Bool {
    :accepted(updated) = judge(choice) else return false
    store.change(book => book.update(updated))
  }
}

pub view VerdictText(deed: Str, visit: Visit, verdict: Verdict) {
  match verdict {
    :undecided => <p class="muted">"Make a choice to see what it would lead to."</p>
    :refused(refusal) => <p class="danger">{refusal_text(visit.titles, refusal)}</p>
    :accepted(updated) => {
      <Forecast before={visit.timeline} after={follow(store.saga, updated)}/>
      <Erasures deed={deed} visit={visit} updated={updated}/>
    }
  }
}
