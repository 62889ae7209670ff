import ./sample { drowned_bell }

test "a notebook reads back, unless it has been damaged" {
  book = Notebook.of(drowned_bell())
  text = json.encode(book)
  expect read_notebook(text) == book
  expect read_notebook(text.replace(`"last_id":24`, `"last_id":0`)) == book

  expect read_notebook(text[..100]) is none
  expect read_notebook(text.replace(`"id":2,`, `"id":1,`)) is none
  expect read_notebook(text.replace(`"id":2,`, `"id":0,`)) is none
  expect read_notebook(text.replace(`"chapter":2,`, `"chapter":7,`)) is none
  expect read_notebook(text.replace(`"people":["Nessa",`, `"people":[`)) is none
  expect read_notebook(text.replace(`"people":[`, `"people":["Pike",`)) is none
}
