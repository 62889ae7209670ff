// Choosing another cause for one thing that a scene lacks.
import ../rules/bridges { Gap }
import ../rules/choices { Cause, is_motive }
import ../rules/facts { SceneId }
import ../rules/saga { Saga }
import ../rules/scenes { Scene }
import ../rules/steps { Step }
import ../rules/wording { as_need }

// `option` is the position of one of the gap's bridges, or one past them for an earlier scene.
// Until the writer types a note, the field has the one that's kept, which another tab may change.
pub data Pick { option: Int = 0, earlier: SceneId? = none, typed: Text? = none }

fn Pick.note(self, kept: Str) -> Text { @typed else kept }

// Returns none until every gap has a cause.
pub fn causes_for(lacking: [Gap], picks: [Pick], kept_notes: [Text]) -> List<Cause>? {
  var causes = List<Cause>()
  for at, gap in lacking {
    pick = try picks.get(at)
    if gap.bridges.get(pick.option) is some(bridge) {
      causes.push(Cause {
        need: gap.need,
        source: :new_scene(Scene { ..bridge, summary: pick.note(kept_notes[at]).trim() }),
      })
    } else {
      causes.push(Cause { need: gap.need, source: :earlier_scene(try pick.earlier) })
    }
  }

  causes
}

pub view CauseFields(story: Saga, gap: Gap, before: [Step], kept_note: Str, edit pick: Pick) {
  <fieldset class="cause">
    <legend>"It needed: {as_need(story, gap.need)}"</legend>
    if gap.bridges.is_empty() {
      <p class="danger">"The dead can't learn anything, so no new scene could supply this."</p>
    } else {
      <div class="row">
        for at, bridge in gap.bridges key at {
          <button
            type="button"
            class="small"
            aria-pressed={@pick.option == at}
            on.click={@pick.option = at}
          >
            if bridge.outcomes.is_empty() {
              "A new scene gives it another reason"
            } else {
              {bridge.title}
            }
          </button>
        }
        if is_motive(gap.need) and before.any(step => not step.told.is_empty()) {
          <button
            type="button"
            class="small"
            aria-pressed={@pick.option == gap.bridges.size}
            on.click={@pick.option = gap.bridges.size}
          >
            "An earlier scene is reason enough"
          </button>
        }
      </div>
      if @pick.option < gap.bridges.size {
        <input
          aria-label="Note on the new scene"
          placeholder="How does the new scene go? Leave yourself a note, if you like."
          value={@pick.note(kept_note)}
          on.input={@pick.typed = value}
        />
      } else {
        <select aria-label="Earlier scene" value={edit @pick.earlier}>
          <option value="">"Choose a scene…"</option>
          for step in before if not step.told.is_empty() key step.original.id {
            <option value="{step.original.id}">{step.scene().title}</option>
          }
        </select>
      }
    }
  </fieldset>
}
