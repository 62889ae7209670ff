import json
import test_tabs { css, open_tab }
import ../helpers {
  add_pike_to, burial, earlier_reason, give_as_reason, give_three_answers, has_no_dialog, marked,
  marsh_road, mentor_loses, move_to_chapter, oath, question, revise, save_the_mentor, settle, stand,
  stored, supply,
}

with test_tabs

test "an edit that discards answers waits for a yes, and one Undo takes all of it back" {
  set_time_limit(120s)
  tab = give_three_answers()
  before = stored(tab)
  add_pike_to(tab, stand)
  expect question(tab) == "{mentor_loses} 3 answers."
  tab.click("Go back")
  expect tab.is_visible("Remove: Pike") and stored(tab) == before
  tab.click("Save")
  tab.press("escape")
  expect question(tab) == "" and tab.is_visible("Remove: Pike") and stored(tab) == before

  tab.click("Save")
  tab.click("Save and discard")
  expect has_no_dialog(tab)
  expect tab.texts(css(".event h3"))[6] == "{stand} Orrin, Nessa and Pike"
  tab.back()
  expect marked(tab, "in_doubt") == [burial, oath] and marked(tab, "waiting").has(marsh_road)
  tab.click("Undo")
  expect stored(tab) == before and marked(tab, "supplied") == [oath, marsh_road]
}

test "the question counts just the answers about the scene, and those that relied on them" {
  set_time_limit(120s)
  tab = give_three_answers()
  add_pike_to(tab, burial)
  expect question(tab) == "{mentor_loses} 2 answers."
  tab.click("Save and discard")
  tab.back()
  expect marked(tab, "supplied") == [oath]
}

test "a deletion asks too" {
  set_time_limit(120s)
  tab = give_three_answers()
  before = stored(tab)
  for step in ["The story", "Edit {oath}", "Delete the scene"] { tab.click(step) }
  expect question(tab) == "{mentor_loses} 1 answer."
  tab.click("Go back")
  expect tab.value("Title") == oath and stored(tab) == before
  for step in ["Delete the scene", "Delete and discard"] { tab.click(step) }
  expect tab.count(css(".event")) == 23 and stored(tab).what_ifs[0].answers.keys() == [8, 12]
}

test "deleting a scene asks about the answer that gives it as a reason, and those that relied on it" {
  set_time_limit(120s)
  bell = "A bell under the water"
  tab = save_the_mentor()
  settle(tab, [supply])
  give_as_reason(tab, bell)
  settle(tab, ["Drop it", supply, "Drop it"])
  before = stored(tab)
  expect before.what_ifs[0].answers.keys() == [8, 9, 13, 21, 24]

  for step in ["The story", "Edit {bell}", "Delete the scene"] { tab.click(step) }
  expect question(tab) == "{mentor_loses} 3 answers."
  tab.click("Go back")
  expect stored(tab) == before
  for step in ["Delete the scene", "Delete and discard"] { tab.click(step) }
  tab.back()
  expect marked(tab, "in_doubt") == [oath] and stored(tab).what_ifs[0].answers.keys() == [8, 13]
  tab.click("Undo")
  expect stored(tab) == before
}

test "only deleting a reason asks, and it counts each what-if's answers, lapsed or not" {
  set_time_limit(120s)
  pocket = "Bryn picks a pocket"
  tab = save_the_mentor()
  for step in [supply, earlier_reason] { tab.click(step) }
  tab.type("Earlier scene", pocket)
  for step in ["Settle this scene", "What-ifs", "What if Tobit had survived chapter 6?"] {
    tab.click(step)
  }

  give_as_reason(tab, pocket)
  before = stored(tab)

  // In chapter 5 it comes after the burial, whose answer lapses.
  add_pike_to(tab, pocket)
  tab.click("Edit {pocket}")
  tab.type("Chapter", "5")
  tab.click("Save")
  expect has_no_dialog(tab) and stored(tab).what_ifs == before.what_ifs
  for step in ["Edit {pocket}", "Delete the scene"] { tab.click(step) }
  expect question(tab)
    == "{mentor_loses} 1 answer. “What if Tobit had survived chapter 6?” would lose 1 answer."
}

test "an edit that discards no answer asks nothing" {
  set_time_limit(120s)
  tab = give_three_answers()
  before = stored(tab)
  add_pike_to(tab, "Bryn picks a pocket")
  expect has_no_dialog(tab)
  tab.click("Edit {burial}")
  tab.type("Title", "The pyre")
  tab.click("Save")
  expect has_no_dialog(tab) and stored(tab).what_ifs == before.what_ifs
  expect stored(tab).saga.scenes[4].cast.has("Pike") and tab.is_visible("Edit The pyre")
}

test "the question names each what-if that would lose answers, and counts those that have lapsed" {
  set_time_limit(120s)
  tab = give_three_answers()
  for step in ["What-ifs", "What if Tobit had survived chapter 6?"] { tab.click(step) }
  settle(tab, ["Drop it"])
  tab.click("What-ifs")
  tab.type("Scene to alter", "3. {stand}")
  for step in ["It never happens", "Follow this change"] { tab.click(step) }
  settle(tab, ["Drop it"])

  // Moving the oath ahead of the stand makes its answer lapse.
  move_to_chapter(tab, oath, 1)
  for step in ["Edit {stand}", "Delete the scene"] { tab.click(step) }
  expect question(tab)
    == "{mentor_loses} 3 answers. “What if “{stand}” had never happened?” would lose 1 answer."
}

test "an answer that another tab gives while the question is open is asked about too" {
  set_time_limit(120s)
  tab = give_three_answers()
  other = open_tab(tab.address())
  add_pike_to(tab, stand)
  settle(other, ["Drop it"])
  before = stored(other)
  tab.click("Save and discard")
  expect question(tab)
    == "Another tab has changed the answers since you were asked. {mentor_loses} 4 answers."
  expect stored(tab) == before
  tab.click("Save and discard")
  expect marked(other, "in_doubt") == [burial, oath]
}

test "so is one that this tab hasn't been told of yet" {
  set_time_limit(120s)
  tab = give_three_answers()
  settle(tab, ["Drop it"])
  later = stored(tab)
  tab.click("Undo")
  add_pike_to(tab, stand)
  tab.store(:local, "notebook", json.encode(later), is_heard: false)
  tab.click("Save and discard")
  expect question(tab).ends_with("4 answers.") and stored(tab) == later
  tab.click("Save and discard")
  tab.click("Undo")
  expect stored(tab) == later and tab.is_disabled("Undo")
}

test "a yes stands if another tab takes an answer back, or changes something else" {
  set_time_limit(120s)
  tab = give_three_answers()
  other = open_tab(tab.address())
  add_pike_to(tab, burial)
  for scene in [marsh_road, oath] { revise(other, scene) }
  settle(other, ["Drop it"])
  tab.click("Save and discard")
  expect has_no_dialog(tab)
  expect marked(other, "in_doubt") == [burial] and marked(other, "dropped") == [oath]
}

test "a yes doesn't replace what another tab has written in the scene meanwhile" {
  set_time_limit(120s)
  tab = give_three_answers()
  other = open_tab("/?show=story")
  add_pike_to(tab, stand)
  other.click("Edit {stand}")
  other.type("What happens", "Anew.")
  other.click("Save")
  before = stored(other)
  tab.click("Save and discard")
  expect question(tab) == "" and stored(tab) == before
  expect tab.has_text(css("dialog .alert"), "Another tab has changed this")
}
