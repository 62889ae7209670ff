import ./answering { answered }
import ./names { is_in_use, rename }
import ./sample { drowned_bell }
import ./weaving { with_both_scenes }
import ./notebook_file

test "rewording a scene keeps the answers about it, and changing how it works doesn't" {
  var book = Notebook.of(drowned_bell())
  book.begin(Change { scene: 7, twist: :never_happens })
  for id in [8, 9, 12] {
    book.update(answered(book.saga, book.what_ifs[0], id, :drop))
  }

  book.replace_scene(Scene { ..book.saga.scenes[7], title: "The pyre" })
  expect book.what_ifs[0].answers.keys() == [8, 9, 12]
  book.replace_scene(Scene { ..book.saga.scenes[7], cast: ["Nessa"] })
  expect book.what_ifs[0].answers.keys() == [9]
}

test "a removed scene stops being a cause, and its id isn't used again" {
  var book = Notebook.of(drowned_bell())
  book.remove_scene(9)
  book.remove_scene(24)
  expect book.saga.plot_holes().is_empty()
  book.add_scene(Scene { id: 0, chapter: 1, title: "An omen" })
  expect book.saga.scenes[..4].map(scene => scene.id) == [1, 2, 25, 3]
}

// The handover is scene 30 and follows scene 8, and the warning is 31 and follows 11.
fn with_own_scenes() -> Notebook {
  Notebook { saga: drowned_bell(), what_ifs: [with_both_scenes()], last_id: 31 }
}

// For each of her scenes, in order: the scene before it, its id and its chapter.
fn own_places(book: Notebook) -> List<(SceneId, SceneId, Int)> {
  scenes = book.what_ifs[0].story(book.saga).scenes
  var found = List<(SceneId, SceneId, Int)>()
  for at, scene in scenes {
    if scene.id >= 30 { found.push((scenes[at - 1].id, scene.id, scene.chapter)) }
  }

  found
}

test "her scene moves with its original, though never ahead of the change" {
  var book = with_own_scenes()
  pike = copy book.saga.scenes[10]
  book.replace_scene(Scene { ..pike, chapter: 7 })
  expect own_places(book) == [(8, 30, 4), (11, 31, 7)]
  book.replace_scene(Scene { ..pike, chapter: 2 })
  expect own_places(book) == [(7, 31, 3), (8, 30, 4)]
  book.replace_scene(pike)
  expect own_places(book) == [(8, 30, 4), (11, 31, 5)]
  book.replace_scene(Scene { ..drowned_bell().scenes[6], chapter: 6 })
  expect own_places(book) == [(7, 30, 6), (30, 31, 6)]
}

test "if its original is deleted, her scene follows the one before and stops needing it" {
  var book = with_own_scenes()
  book.what_ifs[0].own[0].scene.needs = [:happened(11), :happened(30)]
  book.remove_scene(11)
  expect own_places(book) == [(8, 30, 4), (10, 31, 4)]
  for id in [10, 9] { book.remove_scene(id) }
  expect own_places(book) == [(8, 30, 4), (30, 31, 4)]
  expect book.what_ifs[0].own[1].scene.needs == [Fact.happened(30)]
}

test "her scenes outlast every original, and stay in their order" {
  var book = with_own_scenes()
  for id in 1..=24 { book.remove_scene(id) }
  expect book.what_ifs[0].story(book.saga).scenes.map(scene => scene.id) == [30, 31]
  expect notebook_file.is_well_formed(book)
}

test "her scene follows a rename, and a name that it lists is in use" {
  var book = with_own_scenes()
  book.saga.people.push("Zed")
  book.what_ifs[0].own[0].scene.cast.push("Zed")
  expect is_in_use(book, :person, "Zed")
  rename(edit book, :person, "Orrin", "Oswin")
  warning = book.what_ifs[0].own[0].scene
  expect warning.cast == ["Oswin", "Nessa", "Zed"] and warning.summary == "Oswin names him."
  expect warning.needs == [Fact.knows("Oswin", "who the spy is")]
}
