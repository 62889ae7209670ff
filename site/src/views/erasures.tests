// What the page says of the other answers that settling, revising or editing one would erase.
import test_tabs { BrowserTab, css }
import ../helpers {
  discovery, earlier_reason, edit_answer, gift, give_three_answers, light, marked, marsh_road,
  new_reason, note_field, oath, pick, ringing, settle, stand, stored, supply, visit_scene, voice,
}
import ./own_scenes { write_handover }

with test_tabs

// The scenes whose answers the card, or the form that's over it, says would go.
fn named(tab: BrowserTab) -> List<Text> {
  place = if tab.count(css("dialog")) == 0 { "#desk" } else { "dialog" }
  warning = tab.texts(css("{place} p.danger")).filter(line => line.contains("your answer")).join("")
  warning.split_text("“").list()[1..].map(rest => Text(rest.cut_text("”").0))
}

fn give_six_answers() -> BrowserTab {
  tab = give_three_answers()
  settle(tab, ["Drop it"])
  tab.click(supply)
  settle(tab, [discovery, supply])
  tab
}

test "an edit names the answers that an earlier edit made lapse" {
  set_time_limit(180s)
  tab = give_six_answers()
  edit_answer(tab, oath)
  tab.click("Orrin dies after all")
  expect named(tab) == [ringing, light]
  for step in ["Save", "Edit this answer", new_reason] { tab.click(step) }
  expect named(tab) == [marsh_road, voice]
  tab.click("Save")
  expect stored(tab).what_ifs[0].answers.keys().sorted() == [8, 9]
  expect stored(tab).what_ifs[0].notes.values().has("On the ferry.")
}

test "revising and editing name a lapsed answer that's unrelated, and correcting a note doesn't" {
  set_time_limit(180s)
  tab = give_three_answers()
  write_handover(tab)
  tab.click("Save")
  expect marked(tab, "as_written").has(marsh_road)
  visit_scene(tab, oath)
  expect named(tab) == [marsh_road]

  tab.click("Edit this answer")
  tab.type(note_field, "Orrin is lamed.")
  expect named(tab).is_empty()
  tab.click(earlier_reason)
  tab.type("Earlier scene", stand)
  expect named(tab) == [marsh_road]

  tab.click("Cancel")
  visit_scene(tab, "The handover")
  for step in ["Edit this scene", "Delete the scene"] { tab.click(step) }
  expect marked(tab, "new_scene").has(gift)
}

test "settling names the answers that an edit to the story made lapse" {
  set_time_limit(180s)
  tab = give_six_answers()
  for step in ["The story", "Edit Pike names a price"] { tab.click(step) }
  pick(tab, "What it needs", "“{oath}” has happened")
  tab.click("Save")
  expect tab.count(css("dialog")) == 0
  tab.back()
  visit_scene(tab, marsh_road)
  tab.click("Drop it")
  expect named(tab) == [voice, ringing, light]
  tab.click("Settle this scene")
  expect stored(tab).what_ifs[0].answers.keys().sorted() == [8, 9, 12]
}
