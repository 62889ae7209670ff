import json
import test_tabs { BrowserTab, css, open_tab }
import ../helpers {
  asked, burial, copied_outline, discovery, earlier_reason, edit_answer, forecast, gift,
  has_no_dialog, have_pike_rest_instead, kill_pike, light, marked, marsh_road, new_reason,
  note_field, oath, pass_to_a_friend, picked, rename, revise, ringing, save_the_mentor, settle,
  stand, stored, supply, theft, visit_scene, with_orrin_resting,
}

with test_tabs

const four_to_write = "You have 4 new scenes to write"

// Every scene in doubt is settled, with four new scenes. The note on the marsh road's has a typo.
fn with_a_typo() -> BrowserTab {
  tab = save_the_mentor()
  settle(tab, ["Drop it", supply])
  tab.click(supply)
  tab.type(note_field, "On the fery.")
  settle(tab, [gift, "Drop it"])
  tab.click(supply)
  settle(tab, [discovery])
  tab.click(supply)
  tab.type(note_field, "For the living.")
  tab.click("Settle this scene")
  expect asked(tab) == four_to_write
  tab
}

fn save_and_carry_on(tab: BrowserTab) {
  for step in ["Save", "Carry on"] { tab.click(step) }
}

fn timeline(tab: BrowserTab) -> List<Text> { tab.texts(css(".timeline li")) }

fn notes(tab: BrowserTab) -> List<Text> { tab.texts(css(".to-write .preview")) }

test "a corrected note changes no mark, survives a reload, and is one Undo" {
  set_time_limit(180s)
  is_undone = each(false, true)
  tab = with_a_typo()
  (marks, before) = (timeline(tab), copied_outline(tab))
  edit_answer(tab, marsh_road)
  expect tab.value(note_field) == "On the fery." and picked(tab) == [gift]
  tab.type(note_field, "On the ferry.")
  expect forecast(tab) == ["Raises no new questions."]
  save_and_carry_on(tab)
  expect timeline(tab) == marks and asked(tab) == four_to_write
  expect notes(tab) == ["On the ferry.", "For the living."]
  expect copied_outline(tab) == before.replace("On the fery.", "On the ferry.")

  if is_undone { tab.click("Undo") } else { tab.reload() }
  note = if is_undone { "On the fery." } else { "On the ferry." }
  expect timeline(tab) == marks and notes(tab) == [note, "For the living."]
  expect copied_outline(tab) == before.replace("On the fery.", note)
}

test "saving with nothing changed, or cancelling, leaves everything as it was" {
  set_time_limit(180s)
  tab = with_a_typo()
  tab.reload()
  (marks, before, saved) = (timeline(tab), copied_outline(tab), tab.stored(:local, "notebook"))
  edit_answer(tab, ringing)
  expect picked(tab) == [discovery] and tab.is_visible("Orrin tells Nessa the Bell's true name")
  save_and_carry_on(tab)
  expect timeline(tab) == marks and copied_outline(tab) == before

  edit_answer(tab, ringing)
  tab.type(note_field, "In a hymnal.")
  for step in ["Cancel", "Edit this answer"] { tab.click(step) }
  expect tab.value(note_field) == ""
  for step in ["Cancel", "Carry on"] { tab.click(step) }
  expect timeline(tab) == marks and copied_outline(tab) == before
  expect tab.stored(:local, "notebook") == saved and tab.is_disabled("Undo")

  visit_scene(tab, burial)
  expect tab.is_visible("Revise this answer") and not tab.is_visible("Edit this answer")
}

test "an emptied note is forgotten" {
  set_time_limit(180s)
  tab = with_a_typo()
  edit_answer(tab, marsh_road)
  tab.type(note_field, "")
  save_and_carry_on(tab)
  expect asked(tab) == four_to_write and notes(tab) == ["For the living."]
  revise(tab, marsh_road)
  tab.click(supply)
  expect tab.value(note_field) == ""
}

test "an earlier scene can replace a new one, whose note is there if she goes back to it" {
  set_time_limit(180s)
  tab = with_a_typo()
  edit_answer(tab, light)
  tab.click(earlier_reason)
  expect tab.is_disabled("Save")
  tab.type("Earlier scene", stand)
  save_and_carry_on(tab)
  expect marked(tab, "supplied").has(light) and asked(tab) == "You have 3 new scenes to write"

  edit_answer(tab, light)
  expect picked(tab) == [earlier_reason] and tab.value("Earlier scene") == "7"
  tab.click(new_reason)
  expect tab.value(note_field) == "For the living."
}

// Pike dies with the eel fleet, and Ysolde has his part in the crowning.
fn with_a_stand_in() -> BrowserTab {
  tab = kill_pike()
  tab.click("Recast it")
  tab.type("Pike's part", "Ysolde")
  tab.click("Settle this scene")
  tab
}

test "stand-ins can be changed, and one is refused as it would have been at first" {
  set_time_limit(180s)
  tab = with_a_stand_in()
  edit_answer(tab, "A crown of salt")
  expect tab.value("Pike's part") == "Ysolde" and picked(tab) == ["Ysolde takes Pike's part"]
  tab.type("Pike's part", "Tobit")
  expect forecast(tab) == ["That would need this to be so, and it isn't: Tobit is alive."]
  expect tab.is_disabled("Save") and tab.value("Pike's part") == "Tobit"
  tab.type("Pike's part", "Pike")
  expect tab.is_disabled("Save")
  tab.type("Pike's part", "Bryn")
  expect forecast(tab) == ["Bryn can't play two parts at once."]
  tab.type("Bryn's part", "Ysolde")
  tab.click("Save")
  expect marked(tab, "recast") == ["A crown of salt"]
  expect tab.texts(css(".summary"))
    == ["Nessa is crowned on the ferry steps. Ysolde carries the crown, and Bryn wears a new hat."]
}

test "an answer about a scene of her own can be edited" {
  set_time_limit(180s)
  tab = with_orrin_resting()
  have_pike_rest_instead(tab)

  edit_answer(tab, "Pike rests")
  tab.type("Orrin's part", "Bryn")
  save_and_carry_on(tab)
  expect tab.texts(css(".to-write button")) == ["Orrin dies after all", "Bryn rests"]
}

test "another cause reopens what revising would, says so first, and is one Undo" {
  set_time_limit(180s)
  tab = with_a_typo()
  before = copied_outline(tab)
  edit_answer(tab, marsh_road)
  tab.click(theft)
  expect forecast(tab) == [
    "Puts in doubt “A voice in the flame” and “{light}”.",
    "Saving would erase your answers about “A voice in the flame”, “{ringing}” and “{light}”.",
  ]
  tab.click("Save")
  expect tab.has_text(css(".answer"), "{theft}. On the fery.")
  expect marked(tab, "supplied") == [oath, marsh_road]
  edited = tab.stored(:local, "notebook")

  for step in ["Undo", "Carry on"] { tab.click(step) }
  expect copied_outline(tab) == before
  revise(tab, marsh_road)
  tab.click(supply)
  settle(tab, [theft])
  expect tab.stored(:local, "notebook") == edited
}

test "a correction costs nothing after a rename and a move, and is in a saved copy" {
  set_time_limit(180s)
  tab = with_a_typo()
  rename(tab, "Orrin", "Oswin")
  tab.click("Edit {oath}")
  tab.type("Title", "The oath")
  tab.type("Chapter", "5")
  tab.click("Save")
  tab.back()
  marks = timeline(tab)
  for title in ["The oath", marsh_road] {
    edit_answer(tab, title)
    expect tab.count(css(".cause button")) == if title == marsh_road { 2 } else { 3 }
    tab.type(note_field, "About {title}.")
    tab.click("Save")
  }

  friend = pass_to_a_friend(tab)
  expect timeline(friend) == marks
  expect notes(friend) == ["About The oath.", "About {marsh_road}.", "For the living."]
}

test "a stand-in that's changed and changed back is no change, though the cast was reordered" {
  set_time_limit(180s)
  tab = with_a_stand_in()
  edit_answer(tab, "A crown of salt")
  tab.type("Pike's part", "Bryn")
  tab.type("Bryn's part", "Ysolde")
  tab.click("Save")
  var book = stored(tab)
  book.saga.scenes[22].cast.reverse()
  tab.store(:local, "notebook", json.encode(book))

  tab.click("Edit this answer")
  for person in ["Orrin", "Bryn"] { tab.type("Pike's part", person) }
  tab.click("Save")
  expect has_no_dialog(tab) and tab.is_disabled("Undo")
}

test "each cause of an answer has its own fields, and only the one that's edited changes" {
  set_time_limit(180s)
  (lantern, death) = (css(".cause:nth-of-type(1) input"), css(".cause:nth-of-type(2) input"))
  tab = save_the_mentor()
  settle(tab, ["Drop it", "Drop it", "Recast it"])
  tab.click(supply)
  tab.type(lantern, "A loan.")
  tab.type(death, "A dream.")
  tab.click("Settle this scene")
  edit_answer(tab, "A voice in the flame")
  expect (tab.value(lantern), tab.value(death)) == ("A loan.", "A dream.")
  tab.type(death, "A fever.")
  for step in ["Save", "Edit this answer"] { tab.click(step) }
  expect (tab.value(lantern), tab.value(death)) == ("A loan.", "A fever.")
}

test "the form warns if another tab edits or takes back the answer, and can still save it" {
  set_time_limit(180s)
  is_taken_back = each(false, true)
  tab = with_a_typo()
  other = open_tab(tab.address())
  edit_answer(tab, marsh_road)
  tab.type(note_field, "On the ferry.")
  edit_answer(other, light)
  other.type(note_field, "For the drowned.")
  other.click("Save")
  expect tab.count(css("dialog .alert")) == 0

  if is_taken_back {
    revise(other, marsh_road)
  } else {
    edit_answer(other, marsh_road)
    other.type(note_field, "On the quay.")
    other.click("Save")
  }

  expect tab.has_text(css("dialog .alert"), "Another tab has changed this")
  expect tab.value(note_field) == "On the ferry."
  tab.click("Save")
  expect other.has_text(css(".answer"), "{gift}. On the ferry.")
  other.click("Carry on")
  if is_taken_back {
    expect asked(other) == "A voice in the flame"
  } else {
    expect notes(other) == ["On the ferry.", "For the drowned."]
  }
}

test "the form keeps what she typed, but can't save it, if another tab reopens what it relied on" {
  set_time_limit(180s)
  tab = with_a_typo()
  edit_answer(tab, marsh_road)
  tab.type(note_field, "On the ferry.")
  other = open_tab(tab.address())
  revise(other, burial)
  expect tab.is_disabled("Save") and tab.value(note_field) == "On the ferry."
  other.click("Undo")
  save_and_carry_on(tab)
  expect notes(tab) == ["On the ferry.", "For the living."]
}

test "the card and the form fit a phone" {
  set_time_limit(180s)
  tab = with_a_typo()
  tab.resize(360, 800)
  edit_answer(tab, light)
  expect not tab.overflows_horizontally(css("html"))
    and not tab.overflows_horizontally(css("dialog"))
}
