// Choosing another cause for each thing that a scene lacks.
import ../rules/bridges { Gap }
import ../rules/picks { Pick, Picked }
import ../rules/titles { Titles }
import ../rules/wording { as_need }
import ./picking { picking }

pub view CauseFields(titles: Titles, picker: picking) {
  for at, gap in picker.gaps key at {
    <GapFields
      titles={titles}
      gap={gap}
      kept_note={picker.kept_notes[at]}
      pick={picker.picks[at]}
      on.pick={picker.change(at, value)}
    />
  }
}

view GapFields(titles: Titles, gap: Gap, kept_note: Str, pick: Pick, on.pick: Pick) {
  fn choose(picked: Picked) { on.pick(Pick { ..pick, picked }) }

  <fieldset class="cause">
    <legend>"It needed: {as_need(titles, gap.need)}"</legend>
    if gap.bridges.is_empty() {
      <p class="danger">"The dead can't learn anything, so no new scene could supply this."</p>
    } else {
      <div class="row">
        for at, bridge in gap.bridges key at {
          <button
            type="button"
            class="small"
            aria-pressed={pick.picked == :new_scene(bridge)}
            on.click={choose(:new_scene(bridge))}
          >
            if bridge.outcomes.is_empty() {
              "A new scene gives it another reason"
            } else {
              {bridge.title}
            }
          </button>
        }
        if not gap.reasons.is_empty() {
          <button
            type="button"
            class="small"
            aria-pressed={pick.picked is :earlier_scene}
            on.click={choose(:earlier_scene)}
          >
            "An earlier scene is reason enough"
          </button>
        }
      </div>
      if pick.picked is :nothing {
        <p class="danger" role="alert">"What's on offer has changed, so pick a cause."</p>
      }
      if pick.picked is :earlier_scene {
        <select
          aria-label="Earlier scene"
          value={pick.earlier}
          on.change={on.pick(Pick { ..pick, earlier: value })}
        >
          <option value="">"Choose a scene…"</option>
          for title in titles.all if gap.reasons.has(title.id) {
            <option value="{title.id}">{title.text}</option>
          }
        </select>
      } else {
        <input
          aria-label="Note on the new scene"
          placeholder="How does the new scene go? Leave yourself a note, if you like."
          value={pick.note(kept_note)}
          on.input={on.pick(Pick { ..pick, typed: value })}
        />
      }
    }
  </fieldset>
}
