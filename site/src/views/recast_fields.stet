// Choosing who plays each part in a scene.
import ../rules/recasting { Swap, are_same_swaps, parts, recast, stand_in }
import ../rules/scenes { Scene }
import ../rules/wording { swaps_text }
import ../store

pub view RecastFields(scene: Scene, workable: [List<Swap>], edit swaps: List<Swap>) {
  fn assign(part: Str, person: Str) {
    @swaps = parts(scene)
      .map(from => Swap { from, to: if from == part { person } else { stand_in(@swaps, from) } })
      .filter(swap => swap.from != swap.to)
  }

  if workable.is_empty() {
    <p class="muted">"No single stand-in has what this scene needs, but you can try any cast."</p>
  } else {
    <div class="row workable" role="group" aria-label="Casts that work">
      for at, option in workable key at {
        <button
          type="button"
          class="small"
          aria-pressed={are_same_swaps(option, @swaps)}
          on.click={@swaps = option}
        >
          {swaps_text(option)}
        </button>
      }
    </div>
  }
  <div class="fields">
    for part in parts(scene) {
      <label>
        "{part}'s part"
        <select value={stand_in(@swaps, part)} on.change={assign(part, value)}>
          for person in store.saga.people { <option value={person}>{person}</option> }
        </select>
      </label>
    }
  </div>
  if not @swaps.is_empty() {
    revised = recast(scene, @swaps)
    <p class="preview is-recast"><b>"{revised.title}."</b>" {revised.summary}"</p>
  }
}
