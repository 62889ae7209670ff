import ./choices { Cause, Choice }
import ./scenes { first_doubts }

const people: List<Name> = ["Ann", "Bo", "Cy"]

fn needing(needs: List<Fact>) -> Scene {
  Scene { id: 5, chapter: 2, title: "The heist", cast: ["Ann"], needs }
}

fn titles(needs: List<Fact>, history: List<Fact>) -> List<Text> {
  gaps(needing(needs), people, history).flat_map(gap => gap.bridges.map(it => it.title))
}

test "an object comes from whoever has it" {
  needs: List<Fact> = [:holds("Ann", "the key")]
  expect titles(needs, []) == ["Ann finds the key"]
  expect titles(needs, [:holds("Bo", "the key")])
    == ["Bo gives the key to Ann", "Ann takes the key from Bo"]
  expect titles(needs, [:holds("Bo", "the key"), :dead("Bo")])
    == ["Ann recovers the key from Bo's body"]
}

test "only someone who knows a secret can pass it on" {
  needs: List<Fact> = [:knows("Ann", "the code")]
  expect titles(needs, [:knows("Cy", "the code")])
    == ["Cy tells Ann the code", "Ann discovers the code"]
  expect titles(needs, [:knows("Cy", "the code"), :dead("Cy")])
    == ["Ann learns the code from a message that Cy left", "Ann discovers the code"]
}

test "the dead return before a handover, and the living die after it" {
  scene = needing([:dead("Bo"), :holds("Ann", "the key")])
  history: List<Fact> = [:dead("Ann"), :holds("Bo", "the key")]
  causes = gaps(scene, people, history)
    .map(gap => Cause { need: gap.need, source: :new_scene(gap.bridges[1]) })
  told = Choice.supply(causes).scenes(scene)
  expect told.map(it => it.title) == [
    "Ann is brought back from the dead",
    "Ann takes the key from Bo",
    "Bo dies after all",
    "The heist",
  ]
  expect first_doubts(history, told).is_empty()
}

test "an earlier scene can replace a motive, but can't stand in for a secret" {
  scene = needing([:happened(3), :knows("Ann", "the code")])
  causes = scene.needs.map(need => Cause { need, source: :earlier_scene(1) })
  told = Choice.supply(causes).scenes(scene)
  expect first_doubts([:happened(1)], told) == [Fact.knows("Ann", "the code")]
  expect first_doubts([:knows("Ann", "the code")], told) == [Fact.happened(1)]
}

test "no scene can teach a secret to someone who stays dead" {
  expect titles([:dead("Bo"), :knows("Bo", "the code")], [:dead("Bo")]).is_empty()
}

test "a scene still needs a death that a bridge brings about" {
  burial = Scene { ..needing([:dead("Bo")]), outcomes: [:holds("Bo", "the key")] }
  death = gaps(burial, people, [])[0].bridges[1]
  told = Choice.supply([Cause { need: :dead("Bo"), source: :new_scene(death) }]).scenes(burial)
  expect told[1] == burial and first_doubts([], told).is_empty()
}
