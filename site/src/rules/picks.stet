// What the fields for another cause hold, and how that turns into causes and back.
import ./bridges { Gap, gaps_for }
import ./choices { Cause }
import ./facts { Fact, Name, SceneId }
import ./scenes { Scene }

// `option` is the position of one of the gap's bridges, or one past them for an earlier scene.
// Until the writer types a note, the field has the one that's kept, which another tab may change.
pub data Pick { option: Int = 0, earlier: SceneId? = none, typed: Text? = none }

pub fn Pick.note(self, kept: Str) -> Text { @typed else kept }

// Returns none until every gap has a cause.
pub fn causes_for(lacking: [Gap], picks: [Pick], kept_notes: [Text]) -> List<Cause>? {
  var causes = List<Cause>()
  for at, gap in lacking {
    pick = try picks.get(at)
    if gap.bridges.get(pick.option) is some(bridge) {
      note: Text = if pick.typed is some(typed) { typed.trim() } else { kept_notes[at] }
      causes.push(Cause { need: gap.need, source: :new_scene(Scene { ..bridge, summary: note }) })
    } else {
      causes.push(Cause { need: gap.need, source: :earlier_scene(try pick.earlier) })
    }
  }

  causes
}

// The fields for editing an answer, with one gap and one pick for each of its causes.
pub data Filled { gaps: List<Gap>, picks: List<Pick> }

// The story may have been edited since she answered, so that a suggestion isn't quite the bridge
// that she settled. Hers takes its place, or else correcting a note would count as another cause.
pub fn filled_in(causes: [Cause], scene: Scene, people: [Name], history: [Fact]) -> Filled {
  var gaps = gaps_for(causes.map(cause => cause.need), scene, people, history)
  var picks = List<Pick>()
  for at, cause in causes {
    picks.push(match cause.source {
      :new_scene(settled) => Pick { option: offer(edit gaps[at].bridges, settled) }
      :earlier_scene(id) => Pick { option: gaps[at].bridges.size, earlier: id }
    })
  }

  Filled { gaps, picks }
}

// Returns the position that the settled bridge now has among the others.
fn offer(edit bridges: List<Scene>, settled: Scene) -> Int {
  if bridges.find_where(bridge => is_same_option(bridge, settled)) is some(at) {
    bridges[at] = settled
    return at
  }

  bridges.push(settled)
  bridges.size - 1
}

// The title of a new reason follows that of the scene, so it may have changed.
fn is_same_option(first: Scene, second: Scene) -> Bool {
  first.outcomes == second.outcomes and (first.outcomes.is_empty() or first.title == second.title)
}
