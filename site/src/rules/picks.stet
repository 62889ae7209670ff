// What the fields for another cause hold, and how that turns into causes and back.
import ./bridges { Gap, gaps_for }
import ./choices { Cause, Source, differ_only_in_notes }
import ./facts { Fact, Name, SceneId }
import ./names { Names, renamings }
import ./saga { Saga }
import ./scenes { Scene }

// A new scene is held as itself, and not by its position, since what's on offer can change.
pub type Picked = nothing | new_scene(Scene) | earlier_scene

// Until the writer types a note, the field has the one that's kept, which another tab may change.
pub data Pick { need: Fact, picked: Picked, earlier: SceneId? = none, typed: Text? = none }

pub fn first_pick(gap: Gap) -> Pick {
  Pick {
    need: gap.need,
    picked: if gap.bridges.first() is some(it) { :new_scene(it) } else { :nothing },
  }
}

pub fn pick_of(cause: Cause) -> Pick {
  claim result.cause() == cause

  match cause.source {
    :new_scene(scene) => Pick { need: cause.need, picked: :new_scene(scene) }
    :earlier_scene(id) => Pick { need: cause.need, picked: :earlier_scene, earlier: id }
  }
}

// It leaves out any note that she has typed, and may no longer be on offer.
pub fn Pick.cause(self) -> Cause? {
  match @picked {
    :nothing => none
    :new_scene(scene) => Cause { need: @need, source: :new_scene(scene) }
    :earlier_scene => Cause { need: @need, source: :earlier_scene(try @earlier) }
  }
}

pub fn Pick.note(self, kept: Str) -> Text { @typed else kept }

// The pick as it's now offered, or with nothing picked if it no longer is.
pub fn Pick.within(self, gap: Gap) -> Pick {
  claim result.need == @need and result.typed == @typed

  earlier = if @earlier is some(id) and gap.reasons.has(id) { @earlier } else { none }
  picked: Picked = match @picked {
    :new_scene(hers) if offered_as(gap, hers) is some(bridge) => :new_scene(bridge)
    :earlier_scene if earlier == @earlier and not gap.reasons.is_empty() => :earlier_scene
    else => :nothing
  }

  Pick { ..self, picked, earlier }
}

fn offered_as(gap: Gap, picked: Scene) -> Scene? {
  gap.bridges.first_where(bridge => is_same_option(bridge, picked))
}

// A form's picks, with the names that the story had at the time, so that they can follow a rename.
pub type Picks { names: Names, all: List<Pick> }

pub fn Picks.new(saga: Saga, all: [Pick]) -> Picks { Picks { names: Names.of(saga), all } }

// The words that she has typed stay as they are.
pub fn Picks.renamed(self, saga: Saga) -> List<Pick> {
  var all = copy @all
  for renaming in renamings(@names, Names.of(saga)) {
    for edit pick in all {
      pick.need = renaming.fact(pick.need)
      if edit pick.picked is :new_scene(bridge) { bridge = renaming.scene(bridge) }
    }
  }

  all
}

// She picked this source, and it's on offer.
spec fn is_picked(source: Source, pick: Pick, gap: Gap) -> Bool {
  match source {
    :new_scene(scene) => pick.picked is :new_scene(hers)
      and scene.outcomes == hers.outcomes
      and (scene.outcomes.is_empty() or scene.title == hers.title)
      and any bridge in gap.bridges { bridge == Scene { ..scene, summary: bridge.summary } }
    :earlier_scene(id) =>
      pick.picked is :earlier_scene and pick.earlier == id and gap.reasons.has(id)
  }
}

// Returns none until every gap has a cause.
pub fn causes_for(lacking: [Gap], picks: [Pick], kept_notes: [Text]) -> List<Cause>? {
  require kept_notes.size == lacking.size

  claim never panics
  claim if result is some(causes) {
    causes.size == lacking.size and every at, gap in lacking {
      causes[at].need == gap.need and is_picked(causes[at].source, picks[at], gap)
    }
  }

  // A new scene is as it's now offered, with the note that she typed or else the one that's kept.
  claim if result is some(causes) {
    every at, gap in lacking {
      if causes[at].source is :new_scene(scene) and picks[at].picked is :new_scene(hers) {
        offered_as(gap, hers) is some(bridge)
          and scene == Scene { ..bridge, summary: scene.summary }
          and scene.summary
            == if picks[at].typed is some(typed) { typed.trim() } else { kept_notes[at] }
      }
    }
  }

  // A pick that's still on offer is never turned away.
  claim if result is none {
    any at, gap in lacking {
      at >= picks.size or every source: Source { not is_picked(source, picks[at], gap) }
    }
  }

  var causes = List<Cause>()
  for at, gap in lacking {
    pick = (try picks.get(at)).within(gap)
    source: Source = match pick.picked {
      :nothing => return none
      :earlier_scene => :earlier_scene(try pick.earlier)
      :new_scene(bridge) => {
        note: Text = if pick.typed is some(typed) { typed.trim() } else { kept_notes[at] }
        :new_scene(Scene { ..bridge, summary: note })
      }
    }

    causes.push(Cause { need: gap.need, source })
  }

  causes
}

// The fields for editing an answer, with one gap and one pick for each of its causes.
pub data Filled { gaps: List<Gap>, picks: List<Pick> }

// Each cause has its own fields, in which it's the one that's picked.
pub spec fn shows(fields: Filled, causes: [Cause]) -> Bool {
  fields.gaps.size == causes.size
    and fields.picks.size == causes.size
    and every at, cause in causes {
      (gap, pick) = (fields.gaps[at], fields.picks[at])
      gap.need == cause.need and pick.typed is none and match cause.source {
        :new_scene(settled) =>
          pick.picked == :new_scene(settled) and offered_as(gap, settled) == settled
        :earlier_scene(id) => pick.picked is :earlier_scene and pick.earlier == id
      }
    }
}

// The story may have been edited since she answered, so that a suggestion isn't quite the bridge
// that she settled. Hers takes its place, or else correcting a note would count as another cause.
pub fn filled_in(causes: [Cause], scene: Scene, people: [Name], history: [Fact]) -> Filled {
  claim shows(result, causes)

  var gaps = gaps_for(causes.map(cause => cause.need), scene, people, history)
  var picks = List<Pick>()
  for at, cause in causes {
    if cause.source is :new_scene(settled) { offer(edit gaps[at].bridges, settled) }
    picks.push(pick_of(cause))
  }

  Filled { gaps, picks }
}

// If she only types notes, what the fields give back is a correction of the answer that they opened
// with, so long as its earlier scenes are on offer. If she changes nothing, it's that very answer.
pub proof fn the_fields_give_back_her_causes(
  causes: List<Cause>,
  fields: Filled,
  picks: [Pick],
  notes: [Text],
) {
  require shows(fields, causes) and picks.size == causes.size and notes.size == causes.size
  require every at, pick in picks { pick == Pick { ..fields.picks[at], typed: pick.typed } }
  require every at, cause in causes {
    if cause.source is :earlier_scene(id) { fields.gaps[at].reasons.has(id) }
  }

  claim causes_for(fields.gaps, picks, notes) is some(now)
    and differ_only_in_notes(:supply(causes), :supply(now))
    and every at, cause in causes {
      is_untouched = picks[at].typed is none
        and (cause.source is not :new_scene(bridge) or bridge.summary == notes[at])
      if is_untouched { now[at] == cause }
    }
}

fn offer(edit bridges: List<Scene>, settled: Scene) {
  if bridges.find_where(bridge => is_same_option(bridge, settled)) is some(at) {
    bridges[at] = settled
  } else {
    bridges.push(settled)
  }
}

// The title of a new reason follows that of the scene, so it may have changed.
fn is_same_option(first: Scene, second: Scene) -> Bool {
  first.outcomes == second.outcomes and (first.outcomes.is_empty() or first.title == second.title)
}
