// Asks whether to drop a scene, recast it or supply another cause, and says what would follow.
import icons { Icon }
import ../rules/choices { Choice }
import ../rules/recasting { Swap, workable_recasts }
import ../rules/visit { Visit }
import ../store
import ./cause_fields { CauseFields }
import ./picking { Remedy, picking, unsettled_picks }
import ./recast_fields { RecastFields }
import ./verdict { VerdictText, judging }

pub view AnswerForm(visit: Visit, unsettled: unsettled_picks, on.done) {
  live recasts = workable_recasts(visit.original(), store.saga.people, visit.history)
  live picker = picking(visit, unsettled)

  var swaps: List<Swap> = @recasts.first() else []

  live choice: Choice? = match @picker.remedy {
    none => none
    some(:drop) => Choice.drop
    some(:recast) => if @swaps.is_empty() { none } else { Choice.recast(@swaps) }
    some(:supply) => @picker.choice
  }

  live judge = judging(visit, @choice, is_editing: false)

  fn settle() {
    if not @judge.save() { return }
    unsettled.forget(visit.id())
    on.done()
  }

  <form on.submit={settle()}>
    <div class="remedies" role="group" aria-label="What becomes of this scene?">
      for offered in Remedy.all {
        <button
          type="button"
          class="plain remedy {offered.tone}"
          aria-label={offered.label}
          aria-pressed={@picker.remedy == offered}
          on.click={@picker.choose(offered)}
        >
          <b>
            match offered {
              :drop => <Icon name={icons.scissors}/>
              :recast => <Icon name={icons.drama}/>
              :supply => <Icon name={icons.feather}/>
            }
            {offered.label}
          </b>
          <small>{offered.hint}</small>
        </button>
      }
    </div>
    if @picker.remedy == :recast {
      <RecastFields scene={visit.original()} workable={@recasts} swaps={edit @swaps}/>
    }
    if @picker.remedy == :supply {
      <CauseFields titles={visit.titles} picker={@picker}/>
    }
    <div class="verdict">
      <div role="status">
        <VerdictText deed="Settling" visit={visit} verdict={@judge.verdict}/>
      </div>
      <button class="primary" disabled={not @judge.is_accepted}>"Settle this scene"</button>
    </div>
  </form>
}
