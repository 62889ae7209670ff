fn scene(cast: List<Name> = [], needs: List<Fact> = [], outcomes: List<Fact> = []) -> Scene {
  Scene { id: 1, chapter: 1, title: "A scene", cast, needs, outcomes }
}

test "everyone in a scene has to be alive" {
  expect scene(cast: ["Ann", "Bo"]).doubts([:dead("Bo")]) == [Fact.alive("Bo")]
}

test "the dead learn nothing, even if they aren't in the cast" {
  lesson = scene(outcomes: [:knows("Bo", "the code")])
  expect lesson.doubts([:dead("Bo")]) == [Fact.alive("Bo")]
}

test "the dead use nothing, even if they aren't in the cast, unless the scene needs them dead" {
  for need in [Fact.knows("Bo", "the code"), :holds("Bo", "the key")] {
    expect scene(needs: [need]).doubts([need, :dead("Bo")]) == [Fact.alive("Bo")]
    expect scene(needs: [need, :dead("Bo")]).doubts([need, :dead("Bo")]).is_empty()
  }

  expect scene(needs: [:unaware("Bo", "the code")]).doubts([:dead("Bo")]).is_empty()
}

test "an object can't be found while someone else has it" {
  finding = scene(outcomes: [:holds("Ann", "the key")])
  expect finding.doubts([]).is_empty()
  expect finding.doubts([:holds("Bo", "the key")]) == [Fact.unclaimed("the key")]

  gift = scene(needs: [:holds("Bo", "the key")], outcomes: [:holds("Ann", "the key")])
  expect gift.doubts([:holds("Bo", "the key")]).is_empty()
}

test "a secret can be used after it's learned, and not before" {
  learning = scene(outcomes: [:knows("Ann", "the code")])
  using = scene(needs: [:knows("Ann", "the code")])
  expect first_doubts([], [learning, using]).is_empty()
  expect first_doubts([], [using, learning]) == [Fact.knows("Ann", "the code")]
}
