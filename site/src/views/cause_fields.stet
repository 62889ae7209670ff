// Choosing another cause for one thing that a scene lacks.
import ../rules/bridges { Gap }
import ../rules/choices { is_motive }
import ../rules/picks { Pick }
import ../rules/saga { Saga }
import ../rules/steps { Step }
import ../rules/wording { as_need }

pub view CauseFields(story: Saga, gap: Gap, before: [Step], kept_note: Str, edit pick: Pick) {
  <fieldset class="cause">
    <legend>"It needed: {as_need(story, gap.need)}"</legend>
    if gap.bridges.is_empty() {
      <p class="danger">"The dead can't learn anything, so no new scene could supply this."</p>
    } else {
      <div class="row">
        for at, bridge in gap.bridges key at {
          <button
            type="button"
            class="small"
            aria-pressed={@pick.option == at}
            on.click={@pick.option = at}
          >
            if bridge.outcomes.is_empty() {
              "A new scene gives it another reason"
            } else {
              {bridge.title}
            }
          </button>
        }
        if is_motive(gap.need) and before.any(step => not step.told.is_empty()) {
          <button
            type="button"
            class="small"
            aria-pressed={@pick.option == gap.bridges.size}
            on.click={@pick.option = gap.bridges.size}
          >
            "An earlier scene is reason enough"
          </button>
        }
      </div>
      if @pick.option < gap.bridges.size {
        <input
          aria-label="Note on the new scene"
          placeholder="How does the new scene go? Leave yourself a note, if you like."
          value={@pick.note(kept_note)}
          on.input={@pick.typed = value}
        />
      } else {
        <select aria-label="Earlier scene" value={edit @pick.earlier}>
          <option value="">"Choose a scene…"</option>
          for step in before if not step.told.is_empty() key step.original.id {
            <option value="{step.original.id}">{step.scene().title}</option>
          }
        </select>
      }
    }
  </fieldset>
}
