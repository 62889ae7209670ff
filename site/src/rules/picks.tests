import ./bridges { gaps }

const people: List<Name> = ["Ann", "Bo", "Cy"]
const code = Fact.knows("Ann", "the code")

const heist = Scene {
  id: 5,
  chapter: 2,
  title: "The heist",
  cast: ["Ann", "Bo"],
  needs: [code, :happened(3)],
}

const bo_knows: List<Fact> = [:knows("Bo", "the code"), :happened(2)]

fn first_picks() -> List<Pick> { gaps(heist, people, bo_knows).map(first_pick) }

fn first_answer(picks: List<Pick>) -> List<Cause> {
  causes_for(gaps(heist, people, bo_knows), picks, ["", ""]) else panic("each gap has a pick")
}

fn titles(gap: Gap) -> List<Text> { gap.bridges.map(bridge => bridge.title) }

test "the fields open on what was picked, with the rest still on offer" {
  discovery = gaps(heist, people, bo_knows)[0].bridges[1]
  reason = Pick { need: :happened(3), picked: :earlier_scene, earlier: 2 }
  causes =
    first_answer([Pick { need: code, picked: :new_scene(discovery), typed: " By luck. " }, reason])
  form = filled_in(causes, heist, people, bo_knows)
  settled = Scene { ..discovery, summary: "By luck." }
  expect form.picks == [Pick { need: code, picked: :new_scene(settled) }, reason]
  expect form.gaps.map(titles) == gaps(heist, people, bo_knows).map(titles)
  expect causes_for(form.gaps, form.picks, ["By luck.", "Unused."]) == causes
}

test "they give back the same causes after the scene is moved, retitled or has its lists reordered" {
  causes = first_answer(first_picks())
  edited = Scene {
    id: 5,
    chapter: 4,
    title: "The job",
    cast: ["Bo", "Ann"],
    needs: [:happened(3), code],
  }

  form = filled_in(causes, edited, people, bo_knows)
  expect form.gaps.map(gap => gap.bridges.size) == [2, 1]
  expect causes_for(form.gaps, form.picks, ["", ""]) == causes
}

test "a cause is still there once the story meets its need, and nobody tells themselves a secret" {
  causes = first_answer(first_picks())
  form = filled_in(causes, heist, people, bo_knows + [code])
  expect titles(form.gaps[0]) == ["Bo tells Ann the code", "Ann discovers the code"]
  expect causes_for(form.gaps, form.picks, ["", ""]) == causes
}

test "a new scene from a file that was edited by hand is offered too, and its note isn't trimmed" {
  need = each(Fact.unclaimed("the key"), Fact.holds("Ann", "the map"))
  bridge = Scene { id: 0, chapter: 2, title: "By hand", summary: " So. ", outcomes: [need] }
  causes: List<Cause> = [Cause { need, source: :new_scene(bridge) }]
  form = filled_in(causes, heist, people, [:holds("Ann", "the map")])
  expect titles(form.gaps[0]) == ["By hand"]
  expect causes_for(form.gaps, form.picks, [" So. "]) == causes
}

test "a pick follows a rename, and never passes to whoever takes a deleted person's place" {
  held = Picks(Saga { title: "Was", people }, first_picks()[..1])
  cases: List<(List<Name>, Text)> = [
    (["Ann", "Bea", "Cy"], "Bea tells Ann the code"),
    (["Anna", "Bea", "Cy", "Di"], "Bea tells Anna the code"),
    (["Ann", "Cy"], "Bo tells Ann the code"),
    (["Ann", "Cy", "Di"], "Bo tells Ann the code"),
    (["Bo", "Ann", "Cy"], "Bo tells Ann the code"),
  ]
  for (now, title) in cases {
    expect held.renamed(Saga { title: "Now", people: now })[0].picked is :new_scene(it)
      and it.title == title
  }
}
