// The form for editing the stand-ins or the causes of an answer, which says what would follow.
import widgets/dialog
import ../rules/answering { amended }
import ../rules/choices { Choice }
import ../rules/facts { SceneId }
import ../rules/names { renamed_causes }
import ../rules/picks { Picks, causes_for, filled_in }
import ../rules/recasting { are_same_swaps, workable_recasts }
import ../rules/steps { Step }
import ../rules/timeline { revised_history }
import ../rules/titles { Titles }
import ../rules/what_if { WhatIf }
import ../rules/wording { refusal_text }
import ../store
import ./cause_fields { CauseFields }
import ./recast_fields { RecastFields }
import ./stale_warning { StaleWarning }
import ./verdict { Verdict, VerdictText }

fn judge(titles: Titles, what_if: WhatIf, id: SceneId, choice: Choice?) -> Verdict {
  updated = amended(store.saga, what_if, id, choice else return :undecided) catch refusal {
    return :refused(refusal_text(titles, refusal))
  }

  :accepted(updated)
}

// `given` is the answer as it was when the form opened.
pub view AnswerDialog(
  titles: Titles,
  what_if: WhatIf,
  timeline: [Step],
  at: Int,
  given: Choice,
  on.close,
) {
  var opened_in = copy store.saga

  live scene = timeline[at].original
  live history = revised_history(store.saga, timeline[..at])
  live recasts = workable_recasts(@scene, store.saga.people, @history)
  live causes = renamed_causes(given.causes(), @opened_in, store.saga)
  live fields = filled_in(@causes, @scene, store.saga.people, @history)
  live notes =
    @causes.map(cause => cause.new_scene()?.summary else what_if.note(@scene.id, cause.need))

  var swaps = given.swaps()
  var held = Picks(store.saga, @fields.picks)

  live picks = @held.renamed(store.saga)
  live choice: Choice? = match given {
    :supply(_) => causes_for(@fields.gaps, @picks, @notes).map(it => Choice.supply(it))
    _ if are_same_swaps(@swaps, given.swaps()) => given
    else => if @swaps.is_empty() { none } else { Choice.recast(@swaps) }
  }

  // The notes are left out until she saves, so that typing doesn't follow the whole story again.
  live decided = @choice.map(it => it.without_notes())
  live verdict = judge(titles, what_if, @scene.id, @decided)

  fn save() {
    :accepted(updated) = judge(titles, what_if, @scene.id, @choice) else return
    if store.change(book => book.update(updated)) { on.close() }
  }

  // A click outside would lose what she has typed, so this kind of dialog ignores one.
  <dialog.AlertDialog class="roomy" aria-label="Your answer" on.close={on.close()}>
    <form on.submit={save()}>
      <hgroup>
        <p class="kicker">"Edit your answer"</p>
        <h2>{@scene.title}</h2>
      </hgroup>
      if given is :recast(_) {
        <RecastFields scene={@scene} workable={@recasts} swaps={edit @swaps}/>
      }
      <CauseFields
        titles={titles}
        gaps={@fields.gaps}
        kept_notes={@notes}
        picks={@picks}
        on.pick={@held = value}
      />
      <div class="forecast" role="status">
        <VerdictText
          deed="Saving"
          titles={titles}
          what_if={what_if}
          timeline={timeline}
          scene={@scene.id}
          verdict={@verdict}
        />
      </div>
      if timeline[at].fate != :settled(copy given) { <StaleWarning/> }
      <div class="row">
        <button type="button" class="end" on.click={on.close()}>"Cancel"</button>
        <button class="primary" disabled={@verdict is not :accepted(_)}>"Save"</button>
      </div>
    </form>
  </dialog.AlertDialog>
}
