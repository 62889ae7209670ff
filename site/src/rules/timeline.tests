import ./answering { Refusal, amended, answered, reopened }
import ./bridges { gaps }
import ./change { Change }
import ./choices { Cause }
import ./recasting { Swap }
import ./sample { drowned_bell }

const bell = drowned_bell()
const orrin_for_nessa = Choice.recast([Swap { from: "Nessa", to: "Orrin" }])

fn orrin_survives() -> WhatIf {
  WhatIf { id: 1, change: Change { scene: 7, twist: :goes_differently([:dead("Orrin")], []) } }
}

fn ids(what_if: WhatIf, is_wanted: fn(Fate) -> Bool) -> List<SceneId> {
  follow(bell, what_if).filter(step => is_wanted(step.fate)).map(step => step.original.id)
}

// Answers with the first bridge that's suggested for each gap.
fn bridged(what_if: WhatIf, id: SceneId) -> WhatIf {
  history = revised_history(bell, follow(bell, what_if)[..id - 1])
  causes = gaps(bell.scenes[id - 1], bell.people, history)
    .map(gap => Cause { need: gap.need, source: :new_scene(gap.bridges[0]) })
  answered(bell, what_if, id, :supply(causes))
}

test "the mentor's survival puts in doubt what needed his death, and the rest waits on those" {
  expect ids(orrin_survives(), fate => fate is :in_doubt) == [8, 9]
  expect ids(orrin_survives(), fate => fate is :waiting) == [12, 13, 15, 18, 21, 22, 23, 24]
}

test "dropping the burial leaves the Lantern with Orrin, and another cause for it doesn't" {
  expect ids(answered(bell, orrin_survives(), 8, :drop), fate => fate is :in_doubt)
    == [9, 12, 13, 15]
  expect ids(bridged(orrin_survives(), 8), fate => fate is :in_doubt) == [9, 13]
}

test "a choice is refused unless it settles a scene that's being asked about" {
  expect answered(bell, orrin_survives(), 10, :drop) fails Refusal.not_asked
  expect answered(bell, orrin_survives(), 12, :drop) fails Refusal.not_asked
  expect answered(bell, orrin_survives(), 99, :drop) fails Refusal.not_asked

  what_if = answered(bell, orrin_survives(), 8, :drop)
  expect answered(bell, what_if, 12, :recast([
    Swap { from: "Nessa", to: "Bryn" },
  ])) fails Refusal.lacks(:holds("Bryn", "the Tide Lantern"))
  expect answered(bell, what_if, 12, :recast([
    Swap { from: "Nessa", to: "Pike" },
  ])) fails Refusal.two_parts("Pike")
  expect answered(bell, what_if, 12, :supply([])) fails Refusal.lacks(
    :holds("Nessa", "the Tide Lantern")
  )
}

test "revising an answer reopens the answers that relied on it, and keeps the others" {
  var what_if = bridged(answered(bell, orrin_survives(), 8, :drop), 9)
  what_if = bridged(answered(bell, bridged(what_if, 12), 13, :drop), 21)
  what_if = answered(bell, what_if, 24, :drop)
  expect ids(what_if, fate => fate is :settled(_)) == [8, 9, 12, 13, 21, 24]

  // The last scene only gets the Lantern by way of two scenes that were never asked about.
  what_if = reopened(bell, what_if, 12)
  expect what_if.answers.keys() == [8, 9]

  // The same answer again doesn't bring the reopened ones back.
  expect ids(bridged(what_if, 12), fate => fate is :settled(_)) == [8, 9, 12]
  expect ids(answered(bell, what_if, 12, orrin_for_nessa), fate => fate is :in_doubt) == [13, 15]
}

test "an answer given out of turn lapses when an earlier one saves its scene" {
  early = answered(bell, answered(bell, orrin_survives(), 8, :drop), 15, :drop)
  expect follow(bell, early)[14].told.is_empty()
  saved = bridged(early, 12)
  expect follow(bell, saved)[14].fate == :as_written

  // The scene now relies on that earlier answer, so revising that has to ask about it afresh.
  expect follow(bell, reopened(bell, saved, 12))[14].fate == :in_doubt
}

test "a saved answer that gives someone two parts isn't followed" {
  what_if = answered(bell, answered(bell, orrin_survives(), 8, :drop), 12, orrin_for_nessa)
  expect follow(bell, what_if)[11].fate == :settled(orrin_for_nessa)

  // Orrin would have all that both parts need.
  knowing = Saga {
    ..bell,
    opening: bell.opening + [Fact.knows("Orrin", "the way through the marsh")],
  }

  var doubled = what_if
  doubled.answers[12] = Answer {
    choice: :recast([Swap { from: "Nessa", to: "Orrin" }, Swap { from: "Pike", to: "Orrin" }]),
    relied_on: [7, 8],
  }

  expect follow(knowing, doubled)[11].fate == :in_doubt
}

// Each scene follows from the last and hands on the ring, so each relies on all those before it.
test "a long chain of endangered scenes is followed in seconds" {
  set_time_limit(45s)
  people: List<Text> = ["Ann", "Bo"]
  scenes = List.filled_by(1400, at => Scene {
    id: at + 1,
    chapter: at / 8,
    title: "Scene {at + 1}",
    cast: people,
    needs: [:holds(people[at % 2], "the ring")] + if at > 0 { [Fact.happened(at)] } else { [] },
    outcomes: [:holds(people[(at + 1) % 2], "the ring")],
  })

  long = Saga { title: "Long", people, opening: [:holds("Ann", "the ring")], scenes }
  timeline = follow(long, WhatIf { id: 1401, change: Change { scene: 1, twist: :never_happens } })
  expect timeline.count(step => step.fate is :waiting) == 1398
    and timeline[1399].relies_on.size == 1399
}

// The voice in the flame relies on the new cause for the marsh road, and the oath doesn't.
fn with_four_answers() -> WhatIf {
  without_burial = answered(bell, orrin_survives(), 8, :drop)
  answered(bell, bridged(bridged(without_burial, 9), 12), 13, :drop)
}

test "correcting a note keeps every answer, even one that has lapsed" {
  var what_if = with_four_answers()
  what_if.answers[10] = Answer { choice: :drop, relied_on: [7] }
  cause = what_if.answers[12].choice.causes()[0]
  expect amended(bell, what_if, 12, :supply([cause])) == what_if

  corrected = amended(bell, what_if, 12, :supply([cause.with_note("On the ferry.")]))
  expect corrected.answers.keys() == [8, 9, 12, 13, 10]
  expect ids(corrected, fate => fate is :settled(_)) == [8, 9, 12, 13]
  expect corrected.note(12, cause.need) == "On the ferry."
}

test "another cause reopens what relied on the answer, though it brings about the same thing" {
  what_if = with_four_answers()
  history = revised_history(bell, follow(bell, what_if)[..11])
  gap = gaps(bell.scenes[11], bell.people, history)[0]
  theft = Cause { need: gap.need, source: :new_scene(gap.bridges[1]) }
  edited = amended(bell, what_if, 12, :supply([theft]))
  expect ids(edited, fate => fate is :settled(_)) == [8, 9, 12]
  expect ids(edited, fate => fate is :in_doubt) == [13, 24] and not edited.answers.has(13)
}
