// The form for editing the stand-ins or the causes of an answer, which says what would follow.
import widgets/dialog
import ../rules/choices { Choice }
import ../rules/recasting { are_same_swaps, workable_recasts }
import ../rules/visit { Visit }
import ../store
import ./cause_fields { CauseFields }
import ./picking { picking, unsettled_picks }
import ./recast_fields { RecastFields }
import ./stale_warning { StaleWarning }
import ./verdict { VerdictText, judging }

// `given` is the answer as it was when the form opened.
pub view AnswerDialog(visit: Visit, given: Choice, on.close) {
  var swaps = given.swaps()

  live recasts = workable_recasts(visit.original(), store.saga.people, visit.history)
  live unsettled = unsettled_picks()
  live picker = picking(visit, @unsettled, given: given.causes())
  live choice: Choice? = match given {
    :supply(_) => @picker.choice
    _ if are_same_swaps(@swaps, given.swaps()) => given
    else => if @swaps.is_empty() { none } else { Choice.recast(@swaps) }
  }

  live judge = judging(visit, @choice, is_editing: true)

  // A click outside would lose what she has typed, so this kind of dialog ignores one.
  <dialog.AlertDialog class="roomy" aria-label="Your answer" on.close={on.close()}>
    <form on.submit={if @judge.save() { on.close() }}>
      <hgroup>
        <p class="kicker">"Edit your answer"</p>
        <h2>{visit.original().title}</h2>
      </hgroup>
      if given is :recast(_) {
        <RecastFields scene={visit.original()} workable={@recasts} swaps={edit @swaps}/>
      } else {
        <CauseFields titles={visit.titles} picker={@picker}/>
      }
      <div class="forecast" role="status">
        <VerdictText deed="Saving" visit={visit} verdict={@judge.verdict}/>
      </div>
      if visit.step().fate != :settled(copy given) { <StaleWarning/> }
      <div class="row">
        <button type="button" class="end" on.click={on.close()}>"Cancel"</button>
        <button class="primary" disabled={not @judge.is_accepted}>"Save"</button>
      </div>
    </form>
  </dialog.AlertDialog>
}
