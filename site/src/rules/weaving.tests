import ./answering { answered, reopened }
import ./change { Change }
import ./choices { Cause }
import ./sample { drowned_bell }
import ./steps { Fate, to_blame }
import ./timeline { follow }
import ./what_if { WhatIf }

const bell = drowned_bell()

pub const handover = Scene {
  id: 30,
  chapter: 0,
  title: "The handover",
  cast: ["Orrin", "Nessa"],
  needs: [:holds("Orrin", "the Tide Lantern")],
  outcomes: [:holds("Nessa", "the Tide Lantern")],
}

pub const warning = Scene {
  id: 31,
  chapter: 0,
  title: "The warning",
  summary: "Orrin names him.",
  cast: ["Orrin", "Nessa"],
  needs: [:knows("Orrin", "who the spy is")],
  outcomes: [:knows("Nessa", "who the spy is")],
}

// Orrin survives and the burial is dropped. The handover follows that, and the warning scene 11.
pub fn with_both_scenes() -> WhatIf {
  change = Change { scene: 7, twist: :goes_differently([:dead("Orrin")], []) }
  own: List<OwnScene> = [
    OwnScene { after: 11, scene: warning },
    OwnScene { after: 8, scene: handover },
  ]
  answered(bell, WhatIf { id: 25, change, own }, 8, :drop)
}

fn having(fate: Fate, what_if: WhatIf) -> List<SceneId> {
  follow(bell, what_if).filter(step => step.fate == fate).map(step => step.original.id)
}

// The ids and chapters from the change on, when scenes 101, 102 and so on follow these originals.
fn places(afters: [SceneId]) -> List<(SceneId, Int)> {
  own = List.filled_by(afters.size, at => OwnScene {
    after: afters[at],
    scene: Scene { ..handover, id: 101 + at },
  })

  woven(bell, 7, own)[6..8 + afters.size].map(scene => (scene.id, scene.chapter))
}

test "her scenes follow their originals as they're listed, and take their chapters" {
  expect places([8, 7, 8]) == [(7, 3), (102, 3), (8, 4), (101, 4), (103, 4)]
  expect woven(bell, 7, []) == bell.scenes
}

test "those that would be ahead of the change come straight after it, in their order" {
  expect places([7, 5, 2, 99, 5])
    == [(7, 3), (104, 3), (103, 3), (102, 3), (105, 3), (101, 3), (8, 4)]
}

test "one of hers saves scenes, another puts one in doubt, and that relies on both" {
  what_if = with_both_scenes()
  expect having(:in_doubt, what_if) == [9, 13, 15]
  expect answered(bell, what_if, 15, :drop).answers.get(15)?.relied_on == [7, 8, 30, 31]
  expect follow(bell, what_if).filter(step => step.is_own).map(step => step.fate)
    == [Fate.as_written, :as_written]
}

test "her scene is at risk, in doubt and settled as an original is" {
  var what_if = reopened(bell, answered(bell, with_both_scenes(), 15, :drop), 8)
  expect what_if.answers.is_empty() and having(:as_written, what_if).has(31)
  expect having(:waiting, what_if).has(30) and having(:waiting, what_if).has(15)

  death = Scene { id: 0, chapter: 0, title: "Orrin dies after all", outcomes: [:dead("Orrin")] }
  what_if =
    answered(bell, what_if, 8, :supply([Cause { need: :dead("Orrin"), source: :new_scene(death) }]))
  expect having(:in_doubt, what_if) == [30, 31]
  for id in [30, 31] { what_if = answered(bell, what_if, id, :drop) }
  expect having(:as_written, what_if).size == 22
  expect having(:in_doubt, reopened(bell, what_if, 31)) == [31]
}

test "a dropped scene of hers isn't blamed for a doubt that it wouldn't have settled" {
  var what_if = with_both_scenes()
  echo = Scene { ..warning, id: 32, needs: [:dead("Orrin")], cast: ["Nessa"] }
  what_if.own.push(OwnScene { after: 14, scene: echo })
  timeline = follow(bell, answered(bell, what_if, 32, :drop))
  watch = timeline[17]
  expect watch.original.id == 15 and watch.doubts == [facts.Fact.unaware("Nessa", "who the spy is")]
  expect to_blame(timeline[..17], watch.doubts[0]).map(at => timeline[at].original.id) == 31
}
