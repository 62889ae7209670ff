import ./sample { drowned_bell }

fn on_the_causeway(struck: List<Fact>, added: List<Fact>) -> Change {
  Change { scene: 7, twist: :goes_differently(struck, added) }
}

test "an added handover brings in both people, and takes the object from its holder" {
  saga = drowned_bell()
  change = on_the_causeway([:dead("Orrin")], [:holds("Pike", "the Vault Key")])
  altered = change.twist.scenes(saga.scenes[6], saga.history_before(7))
  expect altered.map(it => it.cast) == [["Orrin", "Nessa", "Bryn", "Pike"]]
  expect altered[0].needs.has(:holds("Bryn", "the Vault Key"))
  expect altered[0].outcomes == [Fact.holds("Pike", "the Vault Key")]
  expect change.obstacle(saga) is none
}

test "an added handover can take an object from someone who is dead" {
  history = drowned_bell().history_before(8)
  twist = Twist.goes_differently([], [:holds("Pike", "the Tide Lantern")])
  altered = twist.scenes(drowned_bell().scenes[10], history)
  expect altered.map(it => it.cast) == [["Pike", "Nessa"]]
  expect first_doubts(history, altered).is_empty()
}

test "a change has to change something" {
  expect on_the_causeway([], []).obstacle(drowned_bell()) == :changes_nothing
  known = Fact.knows("Orrin", "who the spy is")
  expect on_the_causeway([], [known]).obstacle(drowned_bell()) == :changes_nothing
}

test "a change can't give a secret to the dead" {
  change = Change {
    scene: 9,
    twist: :goes_differently([], [:knows("Orrin", "the way through the marsh")]),
  }

  expect change.obstacle(drowned_bell()) == :impossible(:alive("Orrin"))
}

test "a change can't be followed through a story that has lost its scene, or has holes" {
  var saga = drowned_bell()
  saga.scenes.retain(scene => scene.id != 7)
  expect Change { scene: 7, twist: :never_happens }.obstacle(saga) == :scene_is_gone
  expect Change { scene: 2, twist: :never_happens }.obstacle(saga) == :plot_holes
}

test "the mentor's death is the first suggestion" {
  suggested = suggested_changes(drowned_bell())
  expect suggested[0] == on_the_causeway([:dead("Orrin")], [])
  expect suggested.map(it => it.scene) == [7, 16, 2, 10, 2, 5]
  expect suggested_changes(Saga { title: "Blank" }).is_empty()
}
