// Asks how one scene goes differently.
import widgets/dialog
import ../rules/change { Change }
import ../rules/facts { is_true }
import ../rules/scenes { Scene }
import ../rules/timeline { follow }
import ../rules/what_if { WhatIf }
import ../rules/wording { obstacle_text, question }
import ../store
import ./fact_select { FactSelect }

pub view ChangeDialog(scene: Scene, on.begin: Change, on.close) {
  var happens = true
  var outcomes = copy scene.outcomes

  live history = store.saga.history_before(scene.id)
  live offered = store.saga.possible_facts(scene.cast).filter(fact => not is_true(@history, fact))
  live struck = scene.outcomes.filter(fact => not @outcomes.has(fact))
  live added = @outcomes.filter(fact => not scene.outcomes.has(fact))
  live proposed = Change {
    scene: scene.id,
    twist: if @happens { :goes_differently(@struck, @added) } else { :never_happens },
  }

  live obstacle = @proposed.obstacle(store.saga)

  <dialog.Dialog class="roomy" aria-label="Alter a scene" on.close={on.close()}>
    <div class="stack">
      <hgroup>
        <p class="kicker">"Chapter {scene.chapter}"</p>
        <h2>{scene.title}</h2>
      </hgroup>
      <p>{scene.summary}</p>
      <div class="row">
        <div class="segmented">
          <button aria-pressed={@happens} on.click={@happens = true}>"It goes differently"</button>
          <button aria-pressed={not @happens} on.click={@happens = false}>
            "It never happens"
          </button>
        </div>
      </div>
      if @happens {
        <FactSelect
          titles={store.original_titles}
          label="What comes of it"
          phrasing={:outcome}
          offered={@offered}
          chosen={edit @outcomes}
        />
      }
      <div role="status" class="preview is-altered">
        match @obstacle {
          some(:changes_nothing) => "Take away something that comes of it, or add something new."
          some(other) => "{obstacle_text(store.original_titles, other)}"
          none => <Reach proposed={@proposed}/>
        }
      </div>
      <div class="row">
        <button class="end" on.click={on.close()}>"Cancel"</button>
        <button class="primary" disabled={@obstacle is not none} on.click={on.begin(@proposed)}>
          "Follow this change"
        </button>
      </div>
    </div>
  </dialog.Dialog>
}

view Reach(proposed: Change) {
  live count = follow(store.saga, WhatIf { id: 0, change: proposed }).count(step => step.is_open())

  <b>{question(store.saga, proposed)}</b>
  " That endangers {@count.with_noun("scene", "scenes")}."
}
