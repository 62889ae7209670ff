import test_tabs { BrowserTab, css, open_tab }
import ../helpers {
  add_handover, asked, burial, copied_outline, forecast, gift, give_as_reason, handover,
  has_no_dialog, have_pike_rest_instead, marked, marsh_road, mentor_loses, move_to_chapter,
  note_field, oath, open_what_if, pass_to_a_friend, pick, place_field, price, question, rename,
  revise, save_the_mentor, settle, stand, stored, supply, visit_scene, voice, with_orrin_resting,
  write, write_handover,
}
import ../rules/notebook { Notebook }
import ../rules/sample { drowned_bell }
import ../rules/weaving { with_both_scenes }

with test_tabs

const warning = "The warning"
const night_watch = "Calder takes the night watch"

fn add_warning(tab: BrowserTab) {
  write(
    tab,
    warning,
    price,
    ["Orrin", "Nessa"],
    need: "Orrin knows who the spy is",
    outcome: "Nessa learns who the spy is",
  )
  tab.type("What happens", "Orrin names him.")
  tab.click("Save")
}

fn after_the_handover() -> BrowserTab {
  tab = save_the_mentor()
  settle(tab, ["Drop it"])
  add_handover(tab)
  tab
}

fn drop_scene(tab: BrowserTab, title: Str) {
  visit_scene(tab, title)
  settle(tab, ["Drop it"])
}

fn edit_scene(tab: BrowserTab, title: Str) {
  visit_scene(tab, title)
  tab.click("Edit this scene")
}

fn chapter(tab: BrowserTab, number: Int) -> List<Text> {
  tab.texts(css(".timeline ol:nth-of-type({number}) .title"))
}

test "the timeline and the map mark her scenes, which are named as reasons and can be causes" {
  set_time_limit(120s)
  tab = open_what_if(Notebook { saga: drowned_bell(), what_ifs: [with_both_scenes()], last_id: 31 })
  expect tab.texts(css(".timeline .own button"))
    == ["The handover Your scene", "The warning Your scene"]
  expect tab.count(css(".stop.own")) == 2 and tab.texts(css(".tally li")).last() == "Your scenes 2"

  give_as_reason(tab, "The handover")
  visit_scene(tab, "Nessa swears revenge")
  expect tab.is_visible("It now follows from “The handover”.")

  visit_scene(tab, "Nessa lights the marsh road")
  expect tab.texts(css(".links button")) == ["The handover"]
  visit_scene(tab, "Calder takes the night watch")
  expect tab.texts(css(".doubt dd")).last() == "The warning Your scene As written"
  tab.click("The warning (your scene): As written")
  expect asked(tab) == "The warning" and tab.is_visible("Orrin names him.")
}

test "the form shows how things stand and what a scene saves, and it belongs to one what-if" {
  set_time_limit(180s)
  tab = save_the_mentor()
  settle(tab, ["Drop it"])
  write_handover(tab)
  expect tab.texts(css(".situation :is(dt, dd)")).chunks(2).map(pair => pair.join(": ")) == [
    "Dead: Nobody",
    "Has the Tide Lantern: Orrin",
    "Has the Vault Key: Bryn",
    "Has the Queen's Letter: Tobit",
    "Has the Silver Clapper: Nobody",
    "Knows who the lost heir is: Orrin and Tobit",
    "Knows who the spy is: Orrin, Calder and Ysolde",
    "Knows the Bell's true name: Orrin",
    "Knows the way through the marsh: Pike",
  ]
  expect forecast(tab) == ["Saves “{marsh_road}” and “{night_watch}”.", "Raises no new questions."]
  tab.click("Save")
  tab.reload()
  expect chapter(tab, 4)[..3] == [burial, handover, oath]
  expect marked(tab, "as_written").has(marsh_road) and marked(tab, "as_written").has(night_watch)
  expect marked(tab, "in_doubt") == [oath, voice]

  tab.click("The story")
  expect tab.count(css(".event")) == 24
  tab.click("What-ifs")
  tab.click(css(".suggested button", text: "What if Orrin had survived chapter 3?"))
  expect chapter(tab, 4) == [burial, oath, "Tobit confides in Bryn"]
}

test "a scene is refused with the reason, and the form keeps what was typed" {
  set_time_limit(180s)
  tab = save_the_mentor()
  write_handover(tab)
  tab.press_in("Title", "enter")
  expect forecast(tab) == ["It relies on “{burial}”, which is still open. Settle that first."]
  expect tab.is_disabled("Save") and tab.value("Title") == handover
  expect tab.is_visible("This leaves out earlier scenes that are still open.")
  tab.click("Cancel")
  settle(tab, ["Drop it"])

  write(tab, "A visit", "Ysolde questions Tobit", ["Tobit"])
  expect forecast(tab)
    == ["It can't happen there. It needs: Tobit is alive. But now: Tobit is dead."]
  expect tab.is_disabled("Save") and tab.texts(css(".situation dd"))[0] == "Tobit"
  tab.type(place_field, "5. {price}")
  expect tab.is_enabled("Save") and tab.texts(css(".situation dd"))[0] == "Nobody"
  pick(tab, "What it needs", "Pike knows who the spy is")
  expect forecast(tab)
    == ["It can't happen there. It needs: Pike knows who the spy is. But now: Pike doesn't know."]
  expect tab.is_disabled("Save")

  offered = tab.texts(css("dialog select option"))
  expect offered[0] == "3. {stand}" and offered.size == 18
  tab.click("Cancel")
  visit_scene(tab, "A signal from the tower")
  expect not tab.is_visible("Add a scene after this")
}

test "retitling and moving her scene ask nothing, and deleting it asks and is one Undo" {
  set_time_limit(180s)
  tab = after_the_handover()
  add_warning(tab)
  expect marked(tab, "in_doubt") == [oath, voice, night_watch]
  drop_scene(tab, night_watch)
  edit_scene(tab, warning)
  tab.type("Title", "A word")
  tab.click("Save")
  expect has_no_dialog(tab) and marked(tab, "dropped") == [burial, night_watch]

  for step in ["Edit this scene", "Delete the scene"] { tab.click(step) }
  expect question(tab) == "{mentor_loses} 1 answer."
  tab.click("Delete and discard")
  expect marked(tab, "as_written").has(night_watch) and not chapter(tab, 5).has("A word")
  tab.click("Undo")
  expect chapter(tab, 5)[1] == "A word" and marked(tab, "dropped") == [burial, night_watch]

  edit_scene(tab, "A word")
  expect tab.value(place_field) == "11"
  tab.type(place_field, "6. {night_watch}")
  tab.click("Save")
  expect has_no_dialog(tab) and marked(tab, "as_written").has(night_watch)
  expect chapter(tab, 6)[1..3] == [night_watch, "A word"]
}

test "her scenes are at risk, in doubt and dropped as originals are, and keep their words" {
  set_time_limit(180s)
  tab = after_the_handover()
  add_warning(tab)
  drop_scene(tab, night_watch)
  revise(tab, burial)
  expect marked(tab, "waiting").has(handover) and marked(tab, "waiting").has(night_watch)
  expect marked(tab, "as_written").has(warning)

  tab.click(supply)
  settle(tab, ["Orrin dies after all"])
  expect marked(tab, "in_doubt") == [handover, warning]
  settle(tab, ["Drop it", "Drop it"])
  expect marked(tab, "as_written").size == 22 and marked(tab, "dropped") == [handover, warning]
  expect tab.texts(css(".to-write button")) == ["Orrin dies after all"]
  expect tab.texts(css(".to-rework button")) == [stand, burial] and tab.count(css(".to-cut")) == 0
  visit_scene(tab, warning)
  expect tab.is_visible("Orrin names him.")
  tab.click("Revise this answer")
  expect marked(tab, "in_doubt") == [warning]
}

test "a scene of hers that's recast is to write as it's now told" {
  set_time_limit(180s)
  tab = with_orrin_resting()
  have_pike_rest_instead(tab)
  expect tab.texts(css(".to-write button")) == ["Orrin dies after all", "Pike rests"]
  expect tab.texts(css(".to-write p")).last()
    == "Who's in it: Pike. It goes in chapter 5, after “{price}”."
  expect tab.texts(css(".to-rework button")) == [stand, burial]
}

test "an answer lapses when her scene saves its scene, and returns when hers is deleted" {
  set_time_limit(180s)
  tab = save_the_mentor()
  settle(tab, ["Drop it"])
  visit_scene(tab, marsh_road)
  tab.click(supply)
  tab.type(note_field, "On the ferry.")
  settle(tab, [gift])
  add_handover(tab)
  expect has_no_dialog(tab) and marked(tab, "as_written").has(marsh_road)
  expect marked(tab, "new_scene").is_empty()

  edit_scene(tab, handover)
  tab.click("Delete the scene")
  expect has_no_dialog(tab) and marked(tab, "new_scene") == [gift]
  visit_scene(tab, marsh_road)
  expect tab.has_text(css(".answer"), "On the ferry.")
}

test "the advice has her scenes to write, and its loose ends take them into account" {
  set_time_limit(180s)
  tab = after_the_handover()
  visit_scene(tab, oath)
  give_as_reason(tab, handover)
  drop_scene(tab, voice)
  expect marked(tab, "in_doubt") == ["Nessa rings the Drowned Bell", "A light for Orrin"]
  write(
    tab,
    "The last lesson",
    "The eel fleet",
    ["Orrin", "Nessa"],
    need: "Orrin knows the Bell's true name",
    outcome: "Nessa learns the Bell's true name",
  )
  tab.click("Save")
  expect marked(tab, "as_written").has("Nessa rings the Drowned Bell")
  drop_scene(tab, "A light for Orrin")
  expect tab.texts(css(".to-write button")) == [handover, "The last lesson"]
  expect tab.texts(css(".loose-ends li"))[0]
    == "Orrin lives, but isn't seen after chapter 8. Readers will wonder why."
  expect copied_outline(tab).contains(
    "- **The last lesson.** Who's in it: Orrin and Nessa. It has to show this: Nessa learns the "
      + "Bell's true name. It goes in chapter 8, after “The eel fleet”.\n"
  )

  write(tab, "The ferry", "A crown of salt", ["Orrin"], stays_on_card: true)
  tab.click("Save")
  expect tab.texts(css(".loose-ends li"))[0] == "Orrin lives to see the end."

  edit_scene(tab, handover)
  pick(tab, "Who's in it", "Pike")
  tab.click("Save")
  expect question(tab) == "{mentor_loses} 3 answers."
  tab.click("Go back")
  expect tab.is_visible("Remove: Pike") and marked(tab, "supplied") == [oath]
  for step in ["Save", "Save and discard"] { tab.click(step) }
  expect marked(tab, "in_doubt") == [oath, voice]
}

test "one of her scenes can need another to have happened" {
  set_time_limit(180s)
  tab = after_the_handover()
  write(tab, "Second thoughts", handover, ["Orrin"], need: "“The handover” has happened")
  tab.click("Save")
  visit_scene(tab, "Second thoughts")
  expect tab.texts(css(".particulars dd"))[1] == "“The handover” has happened"
  edit_scene(tab, handover)
  tab.type(place_field, "5. {price}")
  expect forecast(tab) == ["Puts in doubt “Second thoughts”."]
}

test "her scenes follow the story's edits into a copy, and can be read when the change is gone" {
  set_time_limit(180s)
  tab = after_the_handover()
  add_warning(tab)
  move_to_chapter(tab, price, 2)
  tab.back()
  expect chapter(tab, 3)[1..] == [stand, warning]
  for step in ["Undo", "The story", "Edit {price}", "Delete the scene"] { tab.click(step) }
  tab.back()
  expect chapter(tab, 4)[3..] == ["Tobit confides in Bryn", warning]

  rename(tab, "Orrin", "Oswin")
  friend = pass_to_a_friend(tab)
  expect marked(friend, "in_doubt").has(night_watch)
  visit_scene(friend, warning)
  expect friend.is_visible("Oswin names him.") and friend.is_visible("Oswin and Nessa")

  for step in ["The story", "Edit {stand}", "Delete the scene"] { friend.click(step) }
  expect question(friend) == "“What if Oswin had survived chapter 3?” would lose 1 answer."
  friend.click("Delete and discard")
  friend.back()
  expect friend.has_text(css(".alert"), "can't be followed")
  expect friend.texts(css(".own-scene :is(h2, p)")) == [handover, warning, "Oswin names him."]
  expect friend.texts(css(".own-scene dd"))[..3]
    == ["Oswin and Nessa", "Oswin has the Tide Lantern", "Nessa gets the Tide Lantern"]
}

test "while a what-if can't be followed, an open form stays open, and can only reword" {
  set_time_limit(180s)
  tab = after_the_handover()
  edit_scene(tab, handover)
  tab.type("Title", "The gift")
  pick(tab, "Who's in it", "Pike")
  other = open_tab("/?show=story")
  other.click("Edit Bryn opens the vault")
  other.type("Chapter", "3")
  other.click("Save")
  expect forecast(tab) == ["While this what-if can't be followed, a scene can only be reworded."]
  for step in ["Remove: Pike", "Save"] { tab.click(step) }
  expect tab.texts(css(".own-scene h2")) == ["The gift"]
  for step in ["Edit The gift", "Delete the scene"] { tab.click(step) }
  expect tab.count(css(".own-scene")) == 0
}

test "deleting a what-if says how many of her scenes would go, and asks again if there are more" {
  set_time_limit(180s)
  tab = after_the_handover()
  other = open_tab(tab.address())
  for step in ["What-ifs", css(".saved .delete")] { tab.click(step) }
  expect question(tab) == "1 scene of your own would go with it."
  add_warning(other)
  tab.click("Delete")
  expect question(tab) == "2 scenes of your own would go with it."
  tab.click("Delete")
  expect tab.count(css(".saved li")) == 0
  tab.click("Undo")
  expect other.count(css(".timeline .own")) == 2
}

test "a tab that hasn't yet been told of her new scene doesn't save over it" {
  set_time_limit(180s)
  deed = each("Settle this scene", "Undo", "Redo")
  tab = after_the_handover()
  later = tab.stored(:local, "notebook") else ""
  tab.click("Undo")
  visit_scene(tab, oath)
  settle(tab, ["Drop it"])
  for step in ["Undo", "Drop it"] { tab.click(step) }
  tab.store(:local, "notebook", later, is_heard: false)
  tab.click(deed)
  expect tab.stored(:local, "notebook") == later and tab.count(css(".timeline .own")) == 1
  expect tab.has_text(css(".toast"), "Another tab has just changed the notebook")
}

test "her scenes stay on the page while the browser has no room to keep them" {
  set_time_limit(180s)
  tab = after_the_handover()
  tab.set_storage_full(true)
  add_warning(tab)
  drop_scene(tab, night_watch)
  expect tab.count(css(".timeline .own")) == 2 and marked(tab, "dropped") == [burial, night_watch]
}

test "the form warns if another tab has changed or deleted her scene, and can still save it" {
  set_time_limit(180s)
  tab = after_the_handover()
  other = open_tab(tab.address())
  edit_scene(tab, handover)
  tab.type("What happens", "At dawn.")
  add_warning(other)
  expect tab.count(css("dialog .alert")) == 0
  edit_scene(other, handover)
  other.click("Delete the scene")
  expect tab.has_text(css("dialog .alert"), "Another tab has changed this")
  expect forecast(tab) == ["Choose the scene that this one goes after."]
  tab.type(place_field, "4. {burial}")
  tab.click("Save")
  expect other.texts(css(".timeline .own .title")) == [handover, warning]
  visit_scene(other, handover)
  expect other.is_visible("At dawn.")
}

// The oath has the handover as its reason, and she's being asked whether to delete the handover.
// Returns her tab and another on the same what-if.
fn about_to_delete_the_handover() -> (BrowserTab, BrowserTab) {
  tab = after_the_handover()
  visit_scene(tab, oath)
  give_as_reason(tab, handover)
  edit_scene(tab, handover)
  tab.click("Delete the scene")
  expect question(tab) == "{mentor_loses} 1 answer."
  (tab, open_tab(tab.address()))
}

test "deleting her scene asks again if another tab gives an answer that would go too" {
  set_time_limit(180s)
  (tab, other) = about_to_delete_the_handover()
  drop_scene(other, voice)
  tab.click("Delete and discard")
  expect question(tab)
    == "Another tab has changed the answers since you were asked. {mentor_loses} 2 answers."
  expect stored(tab).what_ifs[0].answers.keys() == [8, 9, 13]

  tab.click("Delete and discard")
  expect has_no_dialog(tab) and chapter(tab, 4)[..2] == [burial, oath]
  expect stored(tab).what_ifs[0].own.is_empty() and stored(tab).what_ifs[0].answers.keys() == [8]
}

test "a yes doesn't delete a scene of hers that another tab has written in meanwhile" {
  set_time_limit(180s)
  (tab, other) = about_to_delete_the_handover()
  edit_scene(other, handover)
  other.type("What happens", "At dawn.")
  other.click("Save")
  tab.click("Delete and discard")
  expect question(tab) == "" and tab.value("Title") == handover
  expect tab.has_text(css("dialog .alert"), "Another tab has changed this since you opened it.")
  expect stored(tab).what_ifs[0].own.map(it => it.scene.summary) == ["At dawn."]
  expect stored(tab).what_ifs[0].answers.keys() == [8, 9]
}

test "her scene's card and its form fit a phone" {
  set_time_limit(180s)
  tab = after_the_handover()
  tab.resize(360, 800)
  edit_scene(tab, handover)
  expect tab.bounding_box(css(".scene-card .kicker")).height < 30
  expect not tab.overflows_horizontally(css("html"))
    and not tab.overflows_horizontally(css("dialog"))
}
