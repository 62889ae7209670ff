import test_tabs { BrowserTab, css, open_tab }
import ../helpers {
  about_to_settle, add_pike_to, asked, burial, copied_outline, discovery, drown_orrin,
  give_as_reason, give_three_answers, marsh_road, note_field, oath, pass_to_a_friend, picked,
  rename, revise, ringing, settle, stand, supply, telling, visit_scene, write,
}

with test_tabs

// What the note's field starts with, for the scene that's being asked about.
fn offered_note(tab: BrowserTab) -> Text {
  tab.click(supply)
  tab.value(note_field)
}

test "a note outlives a reopened answer, and shows nowhere but in its field until it's settled" {
  set_time_limit(120s)
  tab = give_three_answers()
  expect tab.screen().contains("Orrin gives the Tide Lantern to Nessa")
  revise(tab, burial)
  tab.reload()
  settle(tab, ["Drop it"])
  expect asked(tab) == marsh_road and not tab.screen().contains("On the ferry.")
  expect offered_note(tab) == "On the ferry."
  tab.click("Nessa takes the Tide Lantern from Orrin")
  expect tab.value(note_field) == "On the ferry."
  tab.click("Settle this scene")
  visit_scene(tab, marsh_road)
  expect tab.screen().contains("Nessa takes the Tide Lantern from Orrin. On the ferry.")
}

test "a note follows a rename into a saved copy, and is forgotten once it's settled empty" {
  set_time_limit(120s)
  tab = give_three_answers()
  revise(tab, oath)
  settle(tab, ["Drop it"])
  rename(tab, "Orrin", "Oswin")

  friend = pass_to_a_friend(tab)
  revise(friend, oath)
  expect offered_note(friend) == "Oswin is maimed."
  friend.type(note_field, "")
  friend.click("Settle this scene")
  revise(friend, oath)
  expect offered_note(friend) == ""

  for _ in 0..2 { friend.click("Undo") }
  expect offered_note(friend) == "Oswin is maimed."
}

test "a note outlives a discarded answer, in its own scene and what-if alone" {
  set_time_limit(120s)
  tab = give_three_answers()
  add_pike_to(tab, stand)
  tab.click("Save and discard")
  tab.back()
  expect asked(tab) == burial and offered_note(tab) == ""
  visit_scene(tab, oath)
  expect offered_note(tab) == "Orrin is maimed."

  tab.click("What-ifs")
  tab.click(css(".suggested .tile-title", text: "What if Orrin had survived chapter 3?"))
  visit_scene(tab, oath)
  expect offered_note(tab) == ""
}

test "a note is kept past an earlier scene or a recast, and only an answer in force is advised" {
  set_time_limit(120s)
  tab = give_three_answers()
  revise(tab, oath)
  give_as_reason(tab, stand)
  while tab.is_visible("Drop it") { settle(tab, ["Drop it"]) }
  for text in [tab.screen(), copied_outline(tab)] {
    expect text.contains("On the ferry.") and not text.contains("Orrin is maimed.")
  }

  revise(tab, marsh_road)
  settle(tab, ["Recast it"])
  revise(tab, "Orrin lights the marsh road")
  expect offered_note(tab) == "On the ferry."
  revise(tab, oath)
  expect offered_note(tab) == "Orrin is maimed."
}

test "each need of a scene has a note of its own" {
  set_time_limit(120s)
  tab = give_three_answers()
  revise(tab, marsh_road)
  settle(tab, ["Recast it"])
  expect asked(tab) == "A voice in the flame"
  (lantern, death) = (css(".cause:nth-of-type(1) input"), css(".cause:nth-of-type(2) input"))
  tab.click(supply)
  tab.type(lantern, "A loan.")
  tab.type(death, "A dream.")
  tab.click("Settle this scene")

  // Once Nessa has the Lantern again, the scene only lacks the second.
  revise(tab, "Orrin lights the marsh road")
  settle(tab, [supply])
  expect asked(tab) == "A voice in the flame" and offered_note(tab) == "A dream."
  settle(tab, [supply])
  revise(tab, marsh_road)
  settle(tab, ["Recast it"])
  tab.click(supply)
  expect (tab.value(lantern), tab.value(death)) == ("A loan.", "A dream.")
}

test "an open field follows another tab's change to the note, until the writer types in it" {
  set_time_limit(120s)
  tab = give_three_answers()
  revise(tab, marsh_road)
  tab.click(supply)
  tab.type(note_field, "Pike rows.")
  tab.click("Settle this scene")
  revise(tab, marsh_road)
  expect offered_note(tab) == "Pike rows."

  other = open_tab("/")
  rename(other, "Pike", "Roach")
  expect tab.value(note_field) == "Roach rows."
  tab.type(note_field, "Nobody rows.")
  rename(other, "Roach", "Pike")
  expect tab.value(note_field) == "Nobody rows."
}

test "a cause stays picked when a scene of hers puts another on offer" {
  set_time_limit(120s)
  tab = about_to_settle(discovery, "In a book.")
  outcome = "Pike learns the Bell's true name"
  write(tab, "Pike overhears", stand, ["Pike"], outcome: outcome, stays_on_card: true)
  tab.click("Save")
  expect picked(tab) == [discovery] and tab.is_visible("Pike tells Nessa the Bell's true name")
  tab.click("Settle this scene")
  visit_scene(tab, ringing)
  expect tab.has_text(css(".answer"), "{discovery}. In a book.")
}

test "once her cause is no longer on offer, nothing is picked until she picks again" {
  set_time_limit(120s)
  is_undone = each(false, true)
  tab = about_to_settle(telling, "On the quay.")
  drown_orrin(tab)
  if is_undone { tab.click("Undo") }
  expect picked(tab).is_empty() and tab.is_disabled("Settle this scene")
  expect tab.value(note_field) == "On the quay."
  tab.click(discovery)
  expect tab.value(note_field) == "On the quay."
  tab.click("Settle this scene")
  visit_scene(tab, ringing)
  expect tab.has_text(css(".answer"), "{discovery}. On the quay.")
}
