// What the fields for another cause hold, and how that turns into causes and back.
import ./bridges { Gap, gaps_for }
import ./choices { Cause, differ_only_in_notes }
import ./facts { Fact, Name, SceneId }
import ./scenes { Scene }

// `option` is the position of one of the gap's bridges, or one past them for an earlier scene.
// Until the writer types a note, the field has the one that's kept, which another tab may change.
pub data Pick { option: Int = 0, earlier: SceneId? = none, typed: Text? = none }

pub fn Pick.note(self, kept: Str) -> Text { @typed else kept }

// Returns none until every gap has a cause.
pub fn causes_for(lacking: [Gap], picks: [Pick], kept_notes: [Text]) -> List<Cause>? {
  var causes = List<Cause>()
  for at, gap in lacking {
    pick = try picks.get(at)
    if gap.bridges.get(pick.option) is some(bridge) {
      note: Text = if pick.typed is some(typed) { typed.trim() } else { kept_notes[at] }
      causes.push(Cause { need: gap.need, source: :new_scene(Scene { ..bridge, summary: note }) })
    } else {
      causes.push(Cause { need: gap.need, source: :earlier_scene(try pick.earlier) })
    }
  }

  causes
}

// The fields for editing an answer, with one gap and one pick for each of its causes.
pub data Filled { gaps: List<Gap>, picks: List<Pick> }

// Each cause has its own fields, in which it's the one that's picked.
pub spec fn shows(fields: Filled, causes: [Cause]) -> Bool {
  fields.gaps.size == causes.size
    and fields.picks.size == causes.size
    and every at, cause in causes {
      (gap, pick) = (fields.gaps[at], fields.picks[at])
      gap.need == cause.need and pick.typed is none and match cause.source {
        :new_scene(settled) => gap.bridges.get(pick.option) == settled
        :earlier_scene(id) => pick.option == gap.bridges.size and pick.earlier == id
      }
    }
}

// The story may have been edited since she answered, so that a suggestion isn't quite the bridge
// that she settled. Hers takes its place, or else correcting a note would count as another cause.
pub fn filled_in(causes: [Cause], scene: Scene, people: [Name], history: [Fact]) -> Filled {
  claim shows(result, causes)

  var gaps = gaps_for(causes.map(cause => cause.need), scene, people, history)
  var picks = List<Pick>()
  for at, cause in causes {
    picks.push(match cause.source {
      :new_scene(settled) => Pick { option: offer(edit gaps[at].bridges, settled) }
      :earlier_scene(id) => Pick { option: gaps[at].bridges.size, earlier: id }
    })
  }

  Filled { gaps, picks }
}

// If she only types notes, what the fields give back is a correction of the answer that they opened
// with. If she changes nothing, it's that very answer.
pub proof fn the_fields_give_back_her_causes(
  causes: List<Cause>,
  fields: Filled,
  picks: [Pick],
  notes: [Text],
) {
  require shows(fields, causes) and picks.size == causes.size and notes.size == causes.size
  require every at, pick in picks { pick == Pick { ..fields.picks[at], typed: pick.typed } }

  claim causes_for(fields.gaps, picks, notes) is some(now)
    and differ_only_in_notes(:supply(causes), :supply(now))
    and every at, cause in causes {
      is_untouched = picks[at].typed is none
        and (cause.source is not :new_scene(bridge) or bridge.summary == notes[at])
      if is_untouched { now[at] == cause }
    }
}

// Returns the position that the settled bridge now has among the others.
fn offer(edit bridges: List<Scene>, settled: Scene) -> Int {
  if bridges.find_where(bridge => is_same_option(bridge, settled)) is some(at) {
    bridges[at] = settled
    return at
  }

  bridges.push(settled)
  bridges.size - 1
}

// The title of a new reason follows that of the scene, so it may have changed.
fn is_same_option(first: Scene, second: Scene) -> Bool {
  first.outcomes == second.outcomes and (first.outcomes.is_empty() or first.title == second.title)
}
