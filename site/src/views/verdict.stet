// Whether the answer in a form would be accepted, what it would lead to, and saving it.
import ../rules/answering { Refusal, amended, answered }
import ../rules/choices { Choice }
import ../rules/timeline { follow }
import ../rules/visit { Visit }
import ../rules/what_if { WhatIf }
import ../rules/wording { refusal_text }
import ../store
import ./erasures { Erasures }
import ./forecast { Forecast }

pub type Verdict = undecided | refused(Refusal) | accepted(WhatIf)

fn with_choice(visit: Visit, choice: Choice, is_editing: Bool) -> WhatIf fails Refusal {
  if is_editing {
    return amended(store.saga, visit.what_if, visit.id(), choice)
  }

  answered(store.saga, visit.what_if, visit.id(), choice)
}

// `choice` is none until the form is filled in.
pub helper judging(visit: Visit, choice: Choice?, is_editing: Bool) {
  // The verdict leaves out her notes, so that typing one doesn't follow the whole story again.
  live decided = choice.map(it => it.without_notes())
  pub live verdict = judge(@decided)
  pub live is_accepted = @verdict is :accepted(_)

  fn judge(filled_in: Choice?) -> Verdict {
    judged = filled_in else return :undecided
    updated = with_choice(visit, judged, is_editing) catch refusal { return :refused(refusal) }
    :accepted(updated)
  }

  // What's saved has to have her notes, so it's judged again with them. Returns false if it's
  // refused.
  pub fn save() -> Bool {
    :accepted(updated) = judge(choice) else return false
    store.change(book => book.update(updated))
  }
}

pub view VerdictText(deed: Str, visit: Visit, verdict: Verdict) {
  match verdict {
    :undecided => <p class="muted">"Make a choice to see what it would lead to."</p>
    :refused(refusal) => <p class="danger">{refusal_text(visit.titles, refusal)}</p>
    :accepted(updated) => {
      <Forecast before={visit.timeline} after={follow(store.saga, updated)}/>
      <Erasures deed={deed} visit={visit} updated={updated}/>
    }
  }
}
