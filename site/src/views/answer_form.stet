// Asks whether to drop a scene, recast it or supply another cause, and says what would follow.
import icons { Icon }
import ../rules/answering { answered }
import ../rules/bridges { gaps }
import ../rules/choices { Choice }
import ../rules/facts { SceneId }
import ../rules/picks { Picks, causes_for, first_pick }
import ../rules/recasting { Swap, workable_recasts }
import ../rules/visit { Visit }
import ../store
import ./cause_fields { CauseFields }
import ./recast_fields { RecastFields }
import ./verdict { VerdictText, judging }

table Remedy | label: Str             | hint: Str                       | tone: Literal {
  drop       | "Drop it"              | "The story goes on without it." | "is-dropped"
  recast     | "Recast it"            | "Someone else plays the part."  | "is-recast"
  supply     | "Supply another cause" | "It comes about another way."   | "is-supplied"
}

// The causes that she has picked and not yet settled. They're kept outside the form, which a change
// elsewhere can take off the screen for a while.
pub data Unsettled {
  picks: Map<SceneId, Picks> = Map(),
  supplying: Set<SceneId> = Set(),  // The scenes whose form was last left on another cause.
  at_hand: SceneId? = none,         // The scene that she's picking for, until she goes to another.
}

pub view AnswerForm(visit: Visit, edit unsettled: Unsettled, on.done) {
  live recasts = workable_recasts(visit.original(), store.saga.people, visit.history)
  live lacking = gaps(visit.original(), store.saga.people, visit.history)
  live kept_notes = @lacking.map(gap => visit.what_if.note(visit.id(), gap.need))
  live made = @unsettled.picks.get(visit.id())?.renamed(store.saga) else []
  live picks =
    @lacking.map(gap => @made.first_where(it => it.need == gap.need) else first_pick(gap))
  live is_resumed = @unsettled.supplying.has(visit.id()) and @picks.all(pick => @made.has(pick))

  var remedy: Remedy? = if @is_resumed { :supply } else { none }
  var swaps: List<Swap> = @recasts.first() else []

  live choice: Choice? = match @remedy {
    none => none
    some(:drop) => Choice.drop
    some(:recast) => if @swaps.is_empty() { none } else { Choice.recast(@swaps) }
    some(:supply) => causes_for(@lacking, @picks, @kept_notes).map(causes => Choice.supply(causes))
  }

  live judge = judging(visit, @choice, answered)

  fn hold(picks: Picks) {
    @unsettled.picks[visit.id()] = picks
    @unsettled.supplying.add(visit.id())
    @unsettled.at_hand = visit.id()
  }

  fn choose(offered: Remedy) {
    @remedy = offered

    // The first suggestions count as picked from the moment that she sees them.
    if offered == :supply {
      hold(Picks(store.saga, @picks))
    } else {
      _ = @unsettled.supplying.swap_remove(visit.id())
    }
  }

  fn settle() {
    id = visit.id()
    if not @judge.save() { return }
    _ = @unsettled.picks.swap_remove(id)
    _ = @unsettled.supplying.swap_remove(id)
    on.done()
  }

  <form on.submit={settle()}>
    <div class="remedies" role="group" aria-label="What becomes of this scene?">
      for offered in Remedy.all {
        <button
          type="button"
          class="plain remedy {offered.tone}"
          aria-label={offered.label}
          aria-pressed={@remedy == offered}
          on.click={choose(offered)}
        >
          <b>
            match offered {
              :drop => <Icon name={icons.scissors}/>
              :recast => <Icon name={icons.drama}/>
              :supply => <Icon name={icons.feather}/>
            }
            {offered.label}
          </b>
          <small>{offered.hint}</small>
        </button>
      }
    </div>
    if @remedy == :recast {
      <RecastFields scene={visit.original()} workable={@recasts} swaps={edit @swaps}/>
    }
    if @remedy == :supply {
      <CauseFields
        titles={visit.titles}
        gaps={@lacking}
        kept_notes={@kept_notes}
        picks={@picks}
        on.pick={hold(value)}
      />
    }
    <div class="verdict">
      <div role="status">
        <VerdictText deed="Settling" visit={visit} verdict={@judge.verdict}/>
      </div>
      <button class="primary" disabled={not @judge.is_accepted}>"Settle this scene"</button>
    </div>
  </form>
}
