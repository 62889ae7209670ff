import ./sample { drowned_bell }

test "the supplied saga has no plot holes" { expect drowned_bell().plot_holes().is_empty() }

test "without the scene that provides something, each scene that uses it has a hole" {
  var saga = drowned_bell()
  saga.scenes.retain(scene => scene.title != "A voice in the flame")
  expect saga.plot_holes()
    == [PlotHole { scene: 21, need: :knows("Nessa", "the Bell's true name") }]
}

test "the history before a scene leaves that scene out" {
  saga = drowned_bell()
  expect not saga.history_before(7).has(:dead("Orrin"))
  expect saga.history_before(8).has(:dead("Orrin"))
}

test "every hole is listed, and not just the first scene's" {
  var saga = drowned_bell()
  saga.opening.retain(fact => fact.person() != "Pike")
  need = Fact.knows("Pike", "the way through the marsh")
  expect saga.plot_holes() == [11, 12, 20].map(scene => PlotHole { scene, need })
}
