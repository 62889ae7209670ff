import ./change { Change, Twist }
import ./choices { Choice }
import ./recasting { Swap }
import ./sample { drowned_bell }
import ./timeline { follow }
import ./what_if { Answer }

test "a notebook reads back, unless it has been damaged" {
  book = Notebook.of(drowned_bell())
  text = json.encode(book)
  expect read_notebook(text) == book
  expect read_notebook(text.replace(`"last_id":24`, `"last_id":0`)) == book

  expect read_notebook(text[..100]) is none
  expect read_notebook(text.replace(`"id":2,`, `"id":1,`)) is none
  expect read_notebook(text.replace(`"id":2,`, `"id":0,`)) is none
  expect read_notebook(text.replace(`"chapter":2,`, `"chapter":7,`)) is none
  expect read_notebook(text.replace(`"people":["Nessa",`, `"people":[`)) is none
  expect read_notebook(text.replace(`"people":[`, `"people":["Pike",`)) is none
}

test "a file that leaves a secret's user out of the cast doesn't let them use it once they're dead" {
  var book = Notebook.of(Saga {
    title: "The safe",
    people: ["Ann"],
    secrets: ["the code"],
    opening: [:knows("Ann", "the code")],
    scenes: [
      Scene { id: 1, chapter: 1, title: "The chase" },
      Scene { id: 2, chapter: 1, title: "The safe opens", needs: [:knows("Ann", "the code")] },
    ],
  })

  book.begin(Change { scene: 1, twist: :goes_differently([], [:dead("Ann")]) })
  opened = read_notebook(json.encode(book)) else panic("the notebook should be readable")
  expect opened.saga.scenes[1].cast == ["Ann"]
  for each_book in [book, opened] {
    step = follow(each_book.saga, each_book.what_ifs[0])[1]
    expect step.fate == :in_doubt and step.doubts == [Fact.alive("Ann")]
  }
}

// The supplied saga with two what-ifs, of which the second is made of these parts.
fn with_what_if(
  changed: SceneId = 7,
  twist: Twist = :never_happens,
  answered: SceneId = 9,
  choice: Choice = :drop,
) -> Notebook {
  var book = Notebook.of(drowned_bell())
  book.begin(Change { scene: 3, twist: :never_happens })
  book.begin(Change { scene: changed, twist })
  book.what_ifs[1].answers[answered] = Answer { choice, relied_on: [7] }
  book
}

fn adding(added: List<Fact>) -> Notebook { with_what_if(twist: :goes_differently([], added)) }

fn supplying(source: choices.Source, need: Fact = :dead("Orrin")) -> Notebook {
  with_what_if(choice: :supply([Cause { need, source }]))
}

fn noting(scene: SceneId, need: Fact) -> Notebook {
  var book = with_what_if()
  book.what_ifs[1].notes[SceneNeed { scene, need }] = "Zed is maimed."
  book
}

const bridge = Scene { id: bridge_id, chapter: 4, title: "A new reason", cast: ["Nessa"] }

fn writing(scenes: [Scene], after: SceneId = 8) -> Notebook {
  var book = with_what_if()
  book.last_id = 27
  book.what_ifs[1].own = scenes.map(scene => OwnScene { after, scene })
  book
}

const hers = Scene { id: 27, chapter: 0, title: "A parting", cast: ["Nessa"] }

test "a what-if reads back if the page could have made it" {
  var after_deletion = supplying(:earlier_scene(1))
  for id in [1, 7] { after_deletion.saga.scenes.retain(scene => scene.id != id) }
  for book in [
    adding([:holds("Pike", "the Vault Key"), :knows("Pike", "who the spy is")]),
    with_what_if(choice: :recast([Swap { from: "Nessa", to: "Pike" }])),
    supplying(:new_scene(bridge)),
    after_deletion,
    noting(9, :holds("Pike", "the Vault Key")),
    writing([hers]),
  ] {
    expect read_notebook(json.encode(book)) == book and salvage_notebook(json.encode(book)) == book
  }
}

test "a damaged what-if makes a file unreadable, and is left out of what the browser kept" {
  for book in [
    adding([:holds("Zed", "the crown")]),
    adding([:holds("Zed", "the Vault Key")]),
    adding([:holds("Pike", "the crown")]),
    adding([:knows("Pike", "the Vault Key")]),
    adding([:holds("Pike", "the Vault Key"), :holds("Nessa", "the Vault Key")]),
    adding([:happened(9)]),
    with_what_if(twist: :goes_differently([:dead("Zed")], [])),
    with_what_if(changed: 27),
    with_what_if(answered: 27),
    with_what_if(choice: :recast([Swap { from: "Nessa", to: "Zed" }])),
    with_what_if(choice: :recast([Swap { from: "Zed", to: "Nessa" }])),
    supplying(:earlier_scene(1), need: :dead("Zed")),
    supplying(:earlier_scene(bridge_id)),
    supplying(:new_scene(Scene { ..bridge, id: 7 })),
    supplying(:new_scene(Scene { ..bridge, outcomes: [:happened(7)] })),
    supplying(:new_scene(Scene { ..bridge, cast: ["Zed"] })),
    supplying(:new_scene(Scene { ..bridge, outcomes: [:unclaimed("the crown")] })),
    noting(27, :dead("Orrin")),
    noting(9, :dead("Zed")),
    noting(9, :holds("Pike", "the crown")),
    writing([hers, hers]),
    writing([hers], after: 28),
    writing([Scene { ..hers, id: 9 }]),
    writing([Scene { ..hers, id: bridge_id }]),
    writing([Scene { ..hers, title: " " }]),
    writing([Scene { ..hers, cast: ["Zed"] }]),
    writing([Scene { ..hers, outcomes: [:happened(9)] }]),
  ] {
    expect read_notebook(json.encode(book)) is none
    expect salvage_notebook(json.encode(book)) == Notebook { ..book, what_ifs: book.what_ifs[..1] }
  }
}

test "a notebook that has used up its ids isn't saved with one more" {
  var book = Notebook { ..Notebook.of(drowned_bell()), last_id: largest_id }
  expect read_notebook(json.encode(book)) == book
  book.begin(Change { scene: 7, twist: :never_happens })
  expect not is_well_formed(book)
}

test "an older notebook keeps the notes that are in its answers" {
  text = json.encode(supplying(:new_scene(Scene { ..bridge, summary: "Orrin is maimed." })))
  older = text.replace(`,"notes":[]`, "")
  expect not older.contains("notes")
  for read in [read_notebook(older), salvage_notebook(older)] {
    book = read else panic("the notebook should be readable")
    expect book.what_ifs[1].notes.values() == ["Orrin is maimed."]
    expect book.what_ifs[1].note(9, :dead("Orrin")) == "Orrin is maimed."
    expect book.what_ifs[0].notes.is_empty()
  }
}

test "a notebook from before writers had scenes opens, and the id of one isn't issued again" {
  older = json.encode(with_what_if()).replace(`,"own":[]`, "")
  expect not older.contains(`"own"`) and read_notebook(older) == with_what_if()
  book = writing([hers])
  expect read_notebook(json.encode(Notebook { ..book, last_id: 0 })) == book
}
