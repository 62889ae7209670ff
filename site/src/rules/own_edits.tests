import ./answering { answered, reopened }
import ./change { Change }
import ./sample { drowned_bell }
import ./weaving { OwnScene, handover, warning }

// Orrin survives, and the burial is dropped. The first scene that's added is 26.
fn begun() -> Notebook {
  var book = Notebook.of(drowned_bell())
  book.begin(Change { scene: 7, twist: :goes_differently([:dead("Orrin")], []) })
  book.update(answered(book.saga, book.what_ifs[0], 8, :drop))
  book
}

// Makes an edit that mustn't ask anything.
fn make(edit book: Notebook, own_edit: OwnEdit) {
  :made(updated) = attempt_own(book, 25, own_edit, []) else panic("it asked")
  book = updated
}

fn asked_about(book: Notebook, own_edit: OwnEdit) -> List<SceneId> {
  :question(lost) = attempt_own(book, 25, own_edit, []) else return []
  lost.map(loss => loss.scene)
}

fn refusal(book: Notebook, scene: Scene, after: SceneId?) -> Objection? {
  trial(book, book.what_ifs[0], scene, after).objection
}

fn order(book: Notebook) -> List<SceneId> {
  places(follow(book.saga, book.what_ifs[0])).map(step => step.original.id)
}

const aside = Scene { id: 0, chapter: 0, title: "An aside" }

test "a scene goes straight after the one that's picked, and moving it moves no other" {
  var book = begun()
  for after in [8, 8, 27, 7, 24] { make(edit book, :save(aside, after)) }
  expect order(book)[..7] == [7, 29, 8, 27, 28, 26, 9] and order(book).last() == 30
  make(edit book, :save(Scene { ..aside, id: 27 }, 29))
  expect order(book)[..7] == [7, 29, 27, 8, 28, 26, 9]
  expect book.saga == drowned_bell() and book.last_id == 30
}

test "a scene can go between the change and those that would be ahead of it" {
  var book = begun()
  for after in [10, 11, 7] { make(edit book, :save(aside, after)) }
  for at in [10, 9] {
    book.replace_scene(Scene { ..drowned_bell().scenes[at], chapter: 2 })
  }

  expect order(book)[..5] == [7, 27, 26, 28, 8]
  for after in [27, 7] { make(edit book, :save(aside, after)) }
  expect order(book)[..7] == [7, 30, 27, 29, 26, 28, 8]
}

test "a scene is refused if it has no place, can't happen there or relies on an open one" {
  var book = begun()
  for after in [some(6), some(99), none] { expect refusal(book, aside, after) == :no_place }
  expect refusal(book, Scene { ..aside, cast: ["Tobit"] }, 15) is none
  expect refusal(book, Scene { ..aside, cast: ["Tobit"] }, 16) == :lacks(:alive("Tobit"))
  expect refusal(book, Scene { ..aside, needs: [:happened(8)] }, 8) == :lacks(:happened(8))
  book.update(reopened(book.saga, book.what_ifs[0], 8))
  expect refusal(book, handover, 7) is none
  expect make(edit book, :save(handover, 8)) fails Objection.unsettled(8)
}

test "rewording is never refused, and moving or reworking is checked as adding is" {
  var book = begun()
  make(edit book, :save(handover, 8))
  book.update(reopened(book.saga, book.what_ifs[0], 8))
  reworded = Scene { ..handover, id: 26, title: "The gift", cast: ["Nessa", "Orrin"] }
  reworked = Scene { ..reworded, cast: ["Orrin", "Nessa", "Pike"] }
  expect refusal(book, reworded, none) is none and refusal(book, reworded, 8) is none
  expect refusal(book, reworded, 9) == :unsettled(8)
  expect refusal(book, reworked, none) == :unsettled(8)
  expect refusal(book, reworded, 26) == :no_place

  book.remove_scene(7)
  expect refusal(book, reworked, none) == :not_followed and refusal(book, aside, 8) == :not_followed
  make(edit book, :save(reworded, none))
  expect book.what_ifs[0].own_scene(26) == reworded
}

test "only reworking or deleting a scene asks about the answers that relied on it" {
  var book = begun()
  make(edit book, :save(handover, 8))
  make(edit book, :save(warning, 11))
  for id in [9, 13, 15] {
    book.update(answered(book.saga, book.what_ifs[0], id, :drop))
  }

  expect asked_about(book, :delete(26)) == [13, 15] and asked_about(book, :delete(27)) == [15]
  expect asked_about(book, :save(Scene { ..warning, id: 27, outcomes: [] }, none)) == [15]

  // The answer lapses when the warning is moved past its scene, and returns with it.
  before = follow(book.saga, book.what_ifs[0])
  make(edit book, :save(Scene { ..warning, id: 27 }, 15))
  expect follow(book.saga, book.what_ifs[0])[15].told[0].title == "Calder takes the night watch"
  make(edit book, :save(Scene { ..warning, id: 27 }, 11))
  expect follow(book.saga, book.what_ifs[0]) == before
}

test "a deleted scene is taken off those of hers that needed it" {
  var book = begun()
  make(edit book, :save(aside, 8))
  make(edit book, :save(Scene { ..aside, needs: [:happened(26)] }, 26))
  make(edit book, :delete(26))
  expect book.what_ifs[0].own == [OwnScene { after: 8, scene: Scene { ..aside, id: 27 } }]
}
