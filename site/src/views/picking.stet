// The causes that the writer has picked and not yet saved. Only this file changes them.
//
// A pick and its note last until she settles the scene, or leaves the view that owns their
// `unsettled_picks`. That's the workshop for first answers, and the form itself for editing one. A
// pick follows a rename, and is dropped if it goes off offer while its fields are showing.
import ../rules/bridges
import ../rules/choices { Cause, Choice }
import ../rules/facts { SceneId }
import ../rules/picks { Pick, Picks, causes_for, filled_in, first_pick, pick_of }
import ../rules/visit { Visit }
import ../store

pub table Remedy | label: Str             | hint: Str                       | tone: Literal {
  drop           | "Drop it"              | "The story goes on without it." | "is-dropped"
  recast         | "Recast it"            | "Someone else plays the part."  | "is-recast"
  supply         | "Supply another cause" | "It comes about another way."   | "is-supplied"
}

// A scene's form as she last left it.
pub type Form { remedy: Remedy?, picks: Picks }

// This outlasts the forms, which a change elsewhere can take off the screen for a while.
pub helper unsettled_picks() {
  pub var forms = Map<SceneId, Form>()

  // The scene that she's picking for, until she goes to another card.
  pub var at_hand: SceneId? = none

  pub fn keep(scene: SceneId, form: Form) {
    @forms[scene] = form
    if form.remedy == :supply { @at_hand = scene }
  }

  pub fn forget(scene: SceneId) { _ = @forms.swap_remove(scene) }

  pub fn look_away() { @at_hand = none }
}

// The remedy and the causes that one form shows. `given` has those of the answer that it edits.
pub helper picking(visit: Visit, unsettled: unsettled_picks, given: [Cause] = []) {
  var opened_with = Form {
    remedy: if given.is_empty() { none } else { :supply },
    picks: Picks(store.saga, given.map(pick_of)),
  }

  live form = unsettled.forms.get(visit.id()) else @opened_with
  live held = @form.picks.renamed(store.saga)
  live settled = @opened_with.picks.renamed(store.saga).filter_map(pick => pick.cause())

  // A first answer has a field for each thing that the scene lacks, and an edit has one for each of
  // the causes that she settled.
  pub live gaps = if given.is_empty() {
    bridges.gaps(visit.original(), store.saga.people, visit.history)
  } else {
    filled_in(@settled, visit.original(), store.saga.people, visit.history).gaps
  }

  // What the scene lacks can change, so a first answer's picks are found by their needs.
  live made = if given.is_empty() {
    @gaps.map(gap => @held.first_where(pick => pick.need == gap.need) else first_pick(gap))
  } else {
    @held
  }

  // A form that's drawn afresh only goes back to her causes, and only if she has one for each need.
  var must_choose = @form.remedy != :supply or not @made.all(pick => @held.has(pick))

  pub live remedy = if @must_choose { none } else { @form.remedy }
  pub live picks = List.filled_by(@gaps.size, at => @made[at].within(@gaps[at]))
  pub live kept_notes = List.filled_by(@gaps.size, at => kept_note(at))
  pub live choice = causes_for(@gaps, @made, @kept_notes).map(causes => Choice.supply(causes))

  fn kept_note(at: Int) -> Text {
    if @settled.get(at) is some(cause) and cause.new_scene() is some(bridge) {
      return bridge.summary
    }

    visit.what_if.note(visit.id(), @gaps[at].need)
  }

  fn hold(all: [Pick]) {
    unsettled.keep(visit.id(), Form { remedy: :supply, picks: Picks(store.saga, all) })
  }

  pub fn choose(remedy: Remedy) {
    @must_choose = false

    // The first suggestions count as picked from the moment that she sees them.
    if remedy == :supply { return hold(copy @made) }
    unsettled.keep(visit.id(), Form { ..@form, remedy })
  }

  pub fn change(at: Int, pick: Pick) {
    var all = copy @made
    all[at] = pick
    hold(all)
  }

  // A cause that comes back on offer isn't picked again behind her back.
  task drop_what_has_gone {
    run while @remedy == :supply
    restart on @picks

    if @picks != @made { hold(copy @picks) }
  }
}
