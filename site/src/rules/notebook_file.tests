import ./change { Change }
import ./sample { drowned_bell }
import ./timeline { follow }
import ./facts { Fact }

test "a notebook reads back, unless it has been damaged" {
  book = Notebook.of(drowned_bell())
  text = json.encode(book)
  expect read_notebook(text) == book
  expect read_notebook(text.replace(`"last_id":24`, `"last_id":0`)) == book

  expect read_notebook(text[..100]) is none
  expect read_notebook(text.replace(`"id":2,`, `"id":1,`)) is none
  expect read_notebook(text.replace(`"id":2,`, `"id":0,`)) is none
  expect read_notebook(text.replace(`"chapter":2,`, `"chapter":7,`)) is none
  expect read_notebook(text.replace(`"people":["Nessa",`, `"people":[`)) is none
  expect read_notebook(text.replace(`"people":[`, `"people":["Pike",`)) is none
}

test "a file that leaves a secret's user out of the cast doesn't let them use it once they're dead" {
  var book = Notebook.of(Saga {
    title: "The safe",
    people: ["Ann"],
    secrets: ["the code"],
    opening: [:knows("Ann", "the code")],
    scenes: [
      Scene { id: 1, chapter: 1, title: "The chase" },
      Scene { id: 2, chapter: 1, title: "The safe opens", needs: [:knows("Ann", "the code")] },
    ],
  })

  book.begin(Change { scene: 1, twist: :goes_differently([], [:dead("Ann")]) })
  opened = read_notebook(json.encode(book)) else panic("the notebook should be readable")
  expect opened.saga.scenes[1].cast == ["Ann"]
  for each_book in [book, opened] {
    step = follow(each_book.saga, each_book.what_ifs[0])[1]
    expect step.fate == :in_doubt and step.doubts == [Fact.alive("Ann")]
  }
}
