import ./answering { answered }
import ./sample { drowned_bell }

test "rewording a scene keeps the answers about it, and changing how it works doesn't" {
  var book = Notebook.of(drowned_bell())
  book.begin(Change { scene: 7, twist: :never_happens })
  for id in [8, 9, 12] {
    book.update(answered(book.saga, book.what_ifs[0], id, :drop))
  }

  book.replace_scene(Scene { ..book.saga.scenes[7], title: "The pyre" })
  expect book.what_ifs[0].answers.keys() == [8, 9, 12]
  book.replace_scene(Scene { ..book.saga.scenes[7], cast: ["Nessa"] })
  expect book.what_ifs[0].answers.keys() == [9]
}

test "a removed scene stops being a cause, and its id isn't used again" {
  var book = Notebook.of(drowned_bell())
  book.remove_scene(9)
  book.remove_scene(24)
  expect book.saga.plot_holes().is_empty()
  book.add_scene(Scene { id: 0, chapter: 1, title: "An omen" })
  expect book.saga.scenes[..4].map(scene => scene.id) == [1, 2, 25, 3]
}
