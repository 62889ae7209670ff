// What the page says of the other answers that settling, revising or editing one would erase.
import test_tabs { BrowserTab, css }
import ../helpers {
  add_handover, discovery, earlier_reason, edit_answer, gift, give_three_answers, handover,
  has_no_dialog, light, marked, marsh_road, new_reason, note_field, oath, open_what_if, pick,
  quotations, ringing, settle, stand, stored, supply, visit_scene, voice,
}
import ../rules/sessions { worked_notebook }
import ../rules/steps { Step }
import ../rules/timeline { follow }

with test_tabs

// The scenes whose answers the card, or the form that's over it, says would go.
fn named(tab: BrowserTab) -> List<Text> {
  place = if has_no_dialog(tab) { "#desk" } else { "dialog" }
  quotations(tab.texts(css("{place} p.danger")).filter(it => it.contains("your answer")).join(""))
}

fn give_six_answers() -> BrowserTab {
  tab = give_three_answers()
  settle(tab, ["Drop it"])
  tab.click(supply)
  settle(tab, [discovery, supply])
  tab
}

test "an edit names the answers that an earlier edit made lapse" {
  set_time_limit(180s)
  tab = give_six_answers()
  edit_answer(tab, oath)
  tab.click("Orrin dies after all")
  expect named(tab) == [ringing, light]
  for step in ["Save", "Edit this answer", new_reason] { tab.click(step) }
  expect named(tab) == [marsh_road, voice]
  tab.click("Save")
  expect stored(tab).what_ifs[0].answers.keys().sorted() == [8, 9]
  expect stored(tab).what_ifs[0].notes.values().has("On the ferry.")
}

test "revising and editing name a lapsed answer that's unrelated, and correcting a note doesn't" {
  set_time_limit(180s)
  tab = give_three_answers()
  add_handover(tab)
  expect marked(tab, "as_written").has(marsh_road)
  visit_scene(tab, oath)
  expect named(tab) == [marsh_road]

  tab.click("Edit this answer")
  tab.type(note_field, "Orrin is lamed.")
  expect named(tab).is_empty()
  tab.click(earlier_reason)
  tab.type("Earlier scene", stand)
  expect named(tab) == [marsh_road]

  tab.click("Cancel")
  visit_scene(tab, handover)
  for step in ["Edit this scene", "Delete the scene"] { tab.click(step) }
  expect marked(tab, "new_scene").has(gift)
}

test "settling names the answers that an edit to the story made lapse" {
  set_time_limit(180s)
  tab = give_six_answers()
  for step in ["The story", "Edit Pike names a price"] { tab.click(step) }
  pick(tab, "What it needs", "“{oath}” has happened")
  tab.click("Save")
  expect has_no_dialog(tab)
  tab.back()
  visit_scene(tab, marsh_road)
  tab.click("Drop it")
  expect named(tab) == [voice, ringing, light]
  tab.click("Settle this scene")
  expect stored(tab).what_ifs[0].answers.keys().sorted() == [8, 9, 12]
}

// Presses the button, and undoes that. The other answers that it changed in the browser's copy have
// to be just those that the page had named.
fn expect_warned(tab: BrowserTab, button: Str, timeline: [Step], about: Step) {
  (warned_of, was) = (named(tab), stored(tab).what_ifs[0])
  tab.click(button)
  now = stored(tab).what_ifs[0]
  lost = timeline.filter(it => now.answers.get(it.original.id) != was.answers.get(it.original.id))
  expect warned_of == lost.filter(it => it != about).map(it => it.scene().title)
  if now != was { tab.click("Undo") }
}

test "whatever she settles, revises or edits, just the answers that were named go" (seed: u64) {
  set_time_limit(300s)
  book = worked_notebook(seed)
  (tab, timeline) = (open_what_if(book), follow(book.saga, book.what_ifs[0]))
  for step in timeline {
    if step.fate is not :in_doubt | :settled(_) { continue }
    visit_scene(tab, step.scene().title)
    if step.fate is :in_doubt {
      tab.click("Drop it")
      expect_warned(tab, "Settle this scene", timeline, step)
      continue
    }

    expect_warned(tab, "Revise this answer", timeline, step)
    if step.fate is :settled(:drop) { continue }
    tab.click("Edit this answer")
    first_option = css("dialog :is(.cause:first-of-type, .workable) button:first-child")
    if tab.count(first_option) == 1 { tab.click(first_option) }
    if tab.is_enabled("Save") {
      expect_warned(tab, "Save", timeline, step)
    } else {
      tab.click("Cancel")
    }
  }
}
