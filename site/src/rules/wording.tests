import ./sample { drowned_bell }

expect listed([]) == "" and listed(["a"]) == "a" and listed(["a", "b", "c"]) == "a, b and c"
expect capitalized("élan") == "Élan" and capitalized("") == ""

fn asked(struck: List<Fact>, added: List<Fact>) -> Text {
  question(drowned_bell(), Change { scene: 7, twist: :goes_differently(struck, added) })
}

test "a change is put as a question" {
  expect asked([:dead("Orrin")], []) == "What if Orrin had survived chapter 3?"
  expect asked([:dead("Orrin")], [:dead("Nessa")])
    == "What if, in chapter 3, Orrin had lived and Nessa had died?"
  expect question(drowned_bell(), Change { scene: 3, twist: :never_happens })
    == "What if “Ysolde hires a spy” had never happened?"
}

test "a missing object is explained by who has it" {
  expect instead(:holds("Ann", "the key"), [:holds("Bo", "the key")]) == "Bo has it"
  expect instead(:holds("Ann", "the key"), []) == "Nobody has it"
}
