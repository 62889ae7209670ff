import ./sample { drowned_bell }

const trade: List<Swap> = [Swap { from: "Ann", to: "Bo" }, Swap { from: "Bo", to: "Ann" }]

test "a stand-in takes over a part's needs and outcomes" {
  scene = recast(drowned_bell().scenes[13], [Swap { from: "Bryn", to: "Pike" }])
  expect scene.title == "Pike opens the vault" and scene.cast == ["Pike", "Tobit"]
  expect scene.needs == [:holds("Pike", "the Vault Key"), :knows("Pike", "who the lost heir is")]
  expect scene.outcomes == [:holds("Pike", "the Silver Clapper")]
}

test "only someone alive who has what the part needs is suggested for it" {
  saga = drowned_bell()
  history = saga.history_before(12) + [Fact.holds("Orrin", "the Tide Lantern")]
  expect workable_recasts(saga.scenes[11], saga.people, history).is_empty()
  expect workable_recasts(saga.scenes[11], saga.people, history + [Fact.alive("Orrin")])
    == [[Swap { from: "Nessa", to: "Orrin" }]]
}

test "two people in a scene can trade places, but one can't have both parts" {
  gift = Scene {
    id: 1,
    chapter: 1,
    title: "A gift",
    cast: ["Ann", "Bo"],
    needs: [:holds("Ann", "a ring")],
  }

  expect workable_recasts(gift, ["Ann", "Bo", "Cy"], [:holds("Bo", "a ring")]) == [trade]
  expect doubled_up(gift, trade) is none
  expect doubled_up(gift, trade[..1]) == "Bo"
}

test "recasting someone leaves alone a longer name that begins with theirs" {
  scene = Scene { id: 1, chapter: 1, title: "Ann meets Ann Lee", cast: ["Ann", "Ann Lee"] }
  expect recast(scene, trade[..1]).title == "Bo meets Ann Lee"
}

test "recasting someone leaves alone an object that's named after them" {
  needs: List<Fact> = [:holds("Ann", "Ann's Staff")]
  scene = Scene { id: 1, chapter: 1, title: "Ann lifts Ann's Staff", cast: ["Ann"], needs }
  expect recast(scene, trade[..1]).title == "Bo lifts Ann's Staff"
}
