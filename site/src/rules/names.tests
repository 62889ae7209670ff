import json
import ./answering { answered }
import ./generated { Writer }
import ./notebook_file
import ./outline { mark_of }
import ./sample { drowned_bell }
import ./timeline { follow }

test "renaming keeps every answer in force, and can be reversed" (seed: u64, kind: Kind) {
  set_time_limit(120s)
  var writer = Writer(seed)
  saga = writer.invent_saga()
  var book = Notebook.of(saga)
  book.begin(writer.invent_change(saga))
  timeline = follow(saga, book.what_ifs[0])
  at = timeline.find_where(step => step.fate is :in_doubt) else return
  choice = writer.choose(saga, timeline[..at])
  book.update(answered(saga, book.what_ifs[0], saga.scenes[at].id, choice))

  name = writer.pick(names_of(saga, kind))
  var renamed = copy book
  rename(edit renamed, kind, name, "Zed")
  expect not json.encode(renamed).contains("\"{name}\"")
  expect follow(renamed.saga, renamed.what_ifs[0]).map(step => mark_of(step.fate))
    == follow(saga, book.what_ifs[0]).map(step => mark_of(step.fate))
  rename(edit renamed, kind, "Zed", name)
  expect renamed == book
}

test "saving a name adds or renames it, and replaces what the opening says of a thing alone" {
  var book = Notebook.of(drowned_bell())
  save_name(edit book, :secret, none, "the recipe", ["Bryn", "Pike"])
  save_name(edit book, :object, "the Vault Key", "the Iron Key", ["Pike"])
  save_name(edit book, :person, "Pike", "Roach", [])
  expect book.saga.secrets.last() == "the recipe" and book.saga.people.size == 7
  expect book.saga.objects[1] == "the Iron Key" and book.saga.objects.size == 4
  expect first_keepers(book.saga, :secret, "the recipe") == ["Roach", "Bryn"]
  expect first_keepers(book.saga, :object, "the Iron Key") == ["Roach"]
}

test "a name that only a what-if has is still in use" {
  var book = Notebook.of(drowned_bell())
  book.saga.people.push("Zed")
  expect is_in_use(book, :person, "Pike") and not is_in_use(book, :person, "Zed")
  book.begin(change.Change { scene: 7, twist: :goes_differently([], [:dead("Zed")]) })
  expect is_in_use(book, :person, "Zed")
}

fn renamed_summary(summary: Str, from: Str, to: Str) -> Text {
  scenes: List<Scene> = [Scene { id: 1, chapter: 1, title: "A scene", summary }]
  var book = Notebook.of(Saga { title: "Names", people: [from], objects: ["Bell Rock"], scenes })
  rename(edit book, :person, from, to)
  book.saga.scenes[0].summary
}

expect renamed_summary("Orrin Vale wakes, and Orrin runs.", "Orrin", "Orrin Vale")
  == "Orrin Vale wakes, and Orrin Vale runs."

expect renamed_summary("Bell lifts Bell Rock.", "Bell", "Maud") == "Maud lifts Bell Rock."
expect renamed_summary("राम को आराम चाहिए", "राम", "सीता") == "सीता को आराम चाहिए"

// Names, each with something that can be a part of the same word.
const spellings: List<(Text, Text)> = [
  ("Ann", "a"),
  ("Wei", "ß"),
  ("Zoe", "\u{308}"),
  ("Иван", "о"),
  ("राम", "ा"),
  ("דן", "ע"),
  ("علي", "ه"),
]

test "renaming and recasting replace a name just where it stands by itself" (seed: u64) {
  var writer = Writer(seed)
  (name, letter) = writer.pick(spellings)
  (to, namesake) = ("{name} Vale", "{name} Lee")
  (object, secret) = ("{name}'s Staff", "where {name} hides")
  others: List<Text> = [namesake, object, secret, name + letter, letter + name, "rain"]
  needs: List<Fact> = [:holds(name, object), :knows(name, secret)]
  scene = Scene { id: 1, chapter: 1, title: "A scene", cast: [name, namesake], needs }
  glue = writer.pick([", ", "; ", " — ", "\n", "” “"])
  phrases = List.filled_by(6, _ => writer.pick([name, to, writer.pick(others)]))
  expected = phrases.map(phrase => if phrase == name { to } else { phrase }).join(glue)

  told = Scene { ..scene, summary: phrases.join(glue) }
  var book = Notebook.of(Saga {
    title: "Names",
    people: [name, namesake],
    objects: [object],
    secrets: [secret],
    scenes: [told],
  })

  rename(edit book, :person, name, to)
  expect book.saga.scenes[0].summary == expected
  expect recasting.recast(told, [Swap { from: name, to }]).summary == expected
}

// What can stand before or after a name, and whether it makes the name a part of a longer word.
const beginnings: List<(Text, Bool)> = [
  ("", false),
  ("'", false),
  ("said '", false),
  ("6'", false),
  ("他叫'", false),
  ("O'", true),
  ("д'", true),
  ("e\u{301}'", true),
]

const endings: List<(Text, Bool)> = [
  ("", false),
  ("'", false),
  ("' said", false),
  ("'99", false),
  ("'吗", false),
  ("'s", false),
  ("'S", false),
  ("'d go", false),
  ("'ll.", false),
  ("'s' said", false),
  ("'t", true),
  ("'ve", true),
  ("'l", true),
  ("'é", true),
  ("'sy", true),
  ("'de", true),
  ("'llo", true),
  ("'s'n", true),
]

test "an apostrophe between letters is a part of the word, except before an ending s, d or ll" {
  (name, apostrophe) = (each("Don", "O'Don", "Zoe\u{308}", "Иван"), each("'", "’"))
  for (beginning, joins_before) in beginnings {
    for (ending, joins_after) in endings {
      (start, end) = (beginning.replace("'", apostrophe), ending.replace("'", apostrophe))
      summary: Text = "{start}{name}{end}"
      expected: Text = if joins_before or joins_after { summary } else { "{start}Pike{end}" }
      expect renamed_summary(summary, name, "Pike") == expected

      scene = Scene { id: 1, chapter: 1, title: summary, summary, cast: [name] }
      told = recasting.recast(scene, [Swap { from: name, to: "Pike" }])
      expect told.title == expected and told.summary == expected
    }
  }
}

// A longer name that's listed still shelters its words when an apostrophe joins it to another.
expect renamed_summary("Bell Rock'n'roll, Bell.", "Bell", "Maud") == "Bell Rock'n'roll, Maud."

test "a note goes with a name that its need has, and never keeps one from being deleted" {
  (kind, name) = each((Kind.person, "Zed"), (Kind.object, "the crown"), (Kind.secret, "the cure"))
  var book = Notebook.of(drowned_bell())
  book.saga.people.push("Zed")
  book.saga.objects.push("the crown")
  book.saga.secrets.push("the cure")
  book.begin(change.Change { scene: 7, twist: :never_happens })
  needs: List<Fact> = [
    :dead("Orrin"),
    :holds("Zed", "the crown"),
    :unclaimed("the crown"),
    :knows("Pike", "the cure"),
  ]
  for need in needs {
    book.what_ifs[0].notes[SceneNeed { scene: 9, need }] = "About {name}."
  }

  expect not is_in_use(book, kind, name)
  remove_name(edit book, kind, name)
  expect book.what_ifs[0].notes.keys().map(place => place.need) == match kind {
    :person => [needs[0], needs[2], needs[3]]
    :object => [needs[0], needs[3]]
    :secret => needs[..3]
  }

  expect notebook_file.is_well_formed(book)
}
