import test_tabs { css, open_tab }
import ../helpers { asked, marked, pick, save_the_mentor, settle, supply, visit_scene }

with test_tabs

test "the page visits each endangered scene in order, and no other" {
  set_time_limit(120s)
  tab = save_the_mentor()
  var visited = List<Text>()
  while tab.is_visible("Drop it") {
    visited.push(asked(tab))
    settle(tab, [supply])
  }

  expect visited == [
    "A boat burial for Orrin",
    "Nessa swears revenge",
    "A voice in the flame",
    "A light for Orrin",
  ]
  expect asked(tab) == "You have 4 new scenes to write" and marked(tab, "as_written").size == 19
}

test "a question says what's missing and why, and what each choice would lead to" {
  set_time_limit(120s)
  tab = save_the_mentor()
  expect tab.texts(css(".doubt dd"))
    == ["Orrin is dead", "Orrin is alive", "The stand on the causeway The change"]
  expect tab.is_disabled("Settle this scene")
  tab.click("Drop it")
  expect tab.texts(css(".verdict p")) == [
    "Puts in doubt “Nessa lights the marsh road”, “A voice in the flame” and “Calder takes the night watch”.",
  ]
  tab.click(supply)
  expect tab.texts(css(".verdict p")) == [
    "Saves “Nessa lights the marsh road” and “Calder takes the night watch”.",
    "Puts in doubt “A voice in the flame”.",
  ]
}

test "a part can only go to someone who has the object that it needs" {
  set_time_limit(120s)
  tab = save_the_mentor()
  settle(tab, ["Drop it", "Drop it"])
  tab.click("Recast it")
  expect tab.texts(css(".workable button")) == ["Orrin takes Nessa's part"]
  tab.type("Nessa's part", "Bryn")
  expect tab.is_visible("That would need this to be so, and it isn't: Bryn has the Tide Lantern.")
  expect tab.is_disabled("Settle this scene")
  tab.type("Nessa's part", "Pike")
  expect tab.is_visible("Pike can't play two parts at once.")
  settle(tab, ["Orrin takes Nessa's part"])
  expect marked(tab, "recast") == ["Orrin lights the marsh road"]
}

test "an earlier scene can be the new cause, but not one that was dropped" {
  set_time_limit(120s)
  tab = save_the_mentor()
  settle(tab, ["Drop it"])
  tab.click(supply)
  tab.click("An earlier scene is reason enough")
  expect tab.is_disabled("Settle this scene") and tab.count(css(".cause option")) == 1 + 7
  tab.type("Earlier scene", "The stand on the causeway")
  tab.click("Settle this scene")
  visit_scene(tab, "Nessa swears revenge")
  expect tab.is_visible("It now follows from “The stand on the causeway”.")
  expect marked(tab, "new_scene").is_empty()
}

test "a double click settles one scene" {
  set_time_limit(120s)
  tab = save_the_mentor()
  tab.click("Drop it")
  tab.double_click("Settle this scene")
  expect marked(tab, "dropped") == ["A boat burial for Orrin"]
}

test "revising an answer reopens the scenes that the page said it would" {
  set_time_limit(120s)
  tab = save_the_mentor()
  settle(tab, ["Drop it", "Drop it", "Recast it"])
  visit_scene(tab, "A boat burial for Orrin")
  expect tab.texts(css(".links button")) == ["Orrin lights the marsh road"]
  tab.click("Revise this answer")
  expect asked(tab) == "A boat burial for Orrin" and marked(tab, "recast").is_empty()
  expect marked(tab, "dropped") == ["Nessa swears revenge"]
  settle(tab, ["Drop it"])
  expect asked(tab) == "Nessa lights the marsh road"
}

test "revising an answer also reopens the scenes that stood as written because of it" {
  set_time_limit(120s)
  tab = open_tab("/")
  tab.type("Scene to alter", "1. A bell under the water")
  pick(tab, "What comes of it", "Nessa learns who the spy is")
  tab.click("Follow this change")
  settle(tab, [supply, "Drop it", "Drop it"])

  // Nessa only has the Lantern for the ending because Calder no longer steals it.
  visit_scene(tab, "Calder takes the night watch")
  reliant: List<Text> = [
    "The duel at the weir",
    "Nessa rings the Drowned Bell",
    "Ysolde reads the letter aloud",
    "A crown of salt",
    "A light for Orrin",
  ]
  expect tab.texts(css(".links button")) == reliant
  tab.click("Revise this answer")
  expect marked(tab, "waiting") == reliant
  visit_scene(tab, "Nessa rings the Drowned Bell")
  expect tab.texts(css(".links button")) == ["Calder takes the night watch"]
}

test "a scene that's untouched or waiting can be read, but isn't asked about" {
  set_time_limit(120s)
  tab = save_the_mentor()
  visit_scene(tab, "Bryn picks a pocket")
  expect tab.texts(css(".particulars dd"))
    == ["Bryn and Ysolde", "Ysolde has the Vault Key", "Bryn gets the Vault Key"]
  expect not tab.is_visible("Drop it")
  visit_scene(tab, "The duel at the weir")
  expect tab.texts(css(".links button")) == ["A boat burial for Orrin", "Nessa swears revenge"]
  expect not tab.is_visible("Drop it")
  tab.click("Carry on")
  expect tab.is_visible("Drop it")
}
