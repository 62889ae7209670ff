// Whatever changes while a form is open, a cause stays picked for just as long as it's on offer.
import json
import test_tabs { BrowserTab, css, open_tab }
import ../helpers {
  about_to_settle, asked, burial, discovery, drown_orrin, earlier_reason, edit_answer, gift,
  give_as_reason, give_three_answers, marked, marsh_road, move_to_chapter, new_reason, note_field,
  oath, open_what_if, picked, price, rename, revise, ringing, save_the_mentor, settle, stored,
  supply, telling, theft, visit_scene, write,
}
import ../rules/answering { reopened }
import ../rules/bridges { gaps, gaps_for }
import ../rules/choices { Cause, is_motive }
import ../rules/facts { Fact, SceneId }
import ../rules/generated { Writer }
import ../rules/notebook { Notebook }
import ../rules/own_edits { trial }
import ../rules/saga { Saga }
import ../rules/sessions { worked_notebook }
import ../rules/steps { Step }
import ../rules/timeline { follow, revised_history }

with test_tabs

const first_cause = ".cause:first-of-type"

// What the page calls a cause. An earlier scene goes by its id, which is its value in the list.
fn label(cause: Cause) -> Text {
  match cause.source {
    :new_scene(bridge) => if bridge.outcomes.is_empty() { new_reason } else { bridge.title }
    :earlier_scene(id) => "{id}"
  }
}

// The position of a scene in the first what-if, and the timeline that it's in.
fn located(book: Notebook, id: SceneId) -> (Int, List<Step>) {
  timeline = follow(book.saga, book.what_ifs[0])
  (timeline.find_where(step => step.original.id == id) else panic("it's never deleted"), timeline)
}

// What a first answer would be offered for one need of a scene.
fn on_offer(book: Notebook, id: SceneId, need: Fact) -> List<Cause> {
  (at, timeline) = located(book, id)
  history = revised_history(book.saga, timeline[..at])
  bridges = gaps_for([need], timeline[at].original, book.saga.people, history)[0].bridges
  earlier = timeline[..at].filter(step => is_motive(need) and not step.told.is_empty())
  bridges.map(bridge => Cause { need, source: :new_scene(bridge) })
    + earlier.map(step => Cause { need, source: :earlier_scene(step.original.id) })
}

// Another tab adds a scene just before this one, or revises or deletes an earlier one.
fn changed(edit writer: Writer, take book: Notebook, id: SceneId) -> Notebook {
  (at, timeline) = located(book, id)
  (what_if, earlier) = (copy book.what_ifs[0], writer.pick(timeline[..at]))
  if earlier.fate is :settled(_) {
    book.update(reopened(book.saga, what_if, earlier.original.id))
  } else if earlier.is_unchanged() and writer.below(2) == 0 {
    book.remove_scene(earlier.original.id)
  } else {
    told = Saga { ..book.saga, scenes: timeline[..at].flat_map(step => copy step.told) }
    scene = writer.invent_scene(told, told.scenes.size, book.last_id + 1)
    book.update(trial(book, what_if, scene, timeline[at - 1].original.id).what_if)
    book.last_id += 1
  }

  book
}

fn first_pick_shown(tab: BrowserTab) -> Text {
  pressed = tab.texts(css("{first_cause} [aria-pressed=true]")).join("")
  if pressed == earlier_reason { tab.value(css("{first_cause} select")) } else { pressed }
}

// The note is typed first, since an earlier scene has no field for one.
fn pick_with_note(tab: BrowserTab, cause: Cause, first_offered: Cause) {
  tab.click(css("{first_cause} button", text: label(first_offered)))
  tab.type(css("{first_cause} input"), "Her note.")
  if cause.source is :earlier_scene(_) {
    tab.click(css("{first_cause} button", text: earlier_reason))
    tab.type(css("{first_cause} select"), label(cause))
  } else {
    tab.click(css("{first_cause} button", text: label(cause)))
  }
}

test "a pick outlasts another tab's changes to what's on offer, and is what's saved" (seed: u64) {
  set_time_limit(300s)
  var writer = Writer(seed), book = worked_notebook(seed)
  timeline = follow(book.saga, book.what_ifs[0])
  wanted = timeline.filter(step => step.fate is :in_doubt | :settled(:supply(_)))
  if wanted.is_empty() { return }
  step = writer.pick(wanted)
  (id, is_editing) = (step.original.id, step.fate is :settled(_))
  settled = if step.fate is :settled(given) { given.causes()[..1].list() } else { [] }
  history = revised_history(book.saga, timeline[..located(book, id).0])
  need = settled.first()?.need else gaps(step.original, book.saga.people, history)[0].need
  var offered = on_offer(book, id, need)
  if offered.is_empty() { return }

  (tab, cause) = (open_what_if(book), writer.pick(offered))
  visit_scene(tab, step.scene().title)
  tab.click(if is_editing { "Edit this answer" } else { supply })
  pick_with_note(tab, cause, offered[0])

  var is_picked = true
  for _ in 0..12 {
    next = changed(edit writer, book, id)
    (at, now) = located(next, id)
    is_asked_the_same = now[at].fate is :in_doubt and now[at].doubts == step.doubts
    if next.what_ifs[0].change.obstacle(next.saga) is not none { continue }
    if not (is_editing or is_asked_the_same) or on_offer(next, id, need) == offered { continue }

    (book, offered) = (next, on_offer(next, id, need))
    tab.store(:local, "notebook", json.encode(book))
    still_offered = offered + settled.filter(it => it.source is :new_scene(_))
    is_picked = is_picked and still_offered.any(it => label(it) == label(cause))
    expect first_pick_shown(tab) == if is_picked { label(cause) } else { "" }
  }

  button = if is_editing { "Save" } else { "Settle this scene" }
  expect is_picked or tab.is_disabled(button)
  if tab.is_disabled(button) { return }
  tab.click(button)
  saved = stored(tab).what_ifs[0].answers[id].choice.causes()[0]
  expect label(saved) == label(cause) and saved == saved.with_note("Her note.")
}

// She's editing the ringing's answer, and has picked this cause and typed this note.
fn about_to_save(cause: Str, note: Str) -> BrowserTab {
  tab = about_to_settle(discovery, "")
  tab.click("Settle this scene")
  edit_answer(tab, ringing)
  tab.click(cause)
  tab.type(note_field, note)
  tab
}

test "a pick follows another tab's renames, and her note stays as she typed it" {
  set_time_limit(180s)
  is_editing = each(false, true)
  note = "Orrin whispers."
  tab = if is_editing { about_to_save(telling, note) } else { about_to_settle(telling, note) }
  other = open_tab("/")
  rename(other, "Orrin", "Oswin")
  expect picked(tab) == ["Oswin tells Nessa the Bell's true name"]
  rename(other, "Oswin", "Maud")
  expect picked(tab) == ["Maud tells Nessa the Bell's true name"]
  tab.click(if is_editing { "Save" } else { "Settle this scene" })
  expect stored(tab).what_ifs[0].answers[21].choice.causes()[0].new_scene() is some(saved)
    and saved.title == "Maud tells Nessa the Bell's true name"
    and saved.summary == note
}

test "correcting a note still costs nothing after another tab renames someone in the cause" {
  set_time_limit(180s)
  tab = give_three_answers()
  settle(tab, ["Drop it"])
  edit_answer(tab, marsh_road)
  tab.type(note_field, "On the quay.")
  rename(open_tab("/"), "Nessa", "Ness")
  expect tab.texts(css(".cause button"))
    == ["Orrin gives the Tide Lantern to Ness", "Ness takes the Tide Lantern from Orrin"]
  tab.click("Save")
  expect tab.has_text(css(".answer"), "Orrin gives the Tide Lantern to Ness. On the quay.")
  expect stored(tab).what_ifs[0].answers.keys() == [8, 9, 12, 13]
}

test "a note that she hasn't touched is as it was when another tab renames and undoes that" {
  set_time_limit(180s)
  tab = about_to_settle(discovery, "Maud says so.")
  tab.click("Settle this scene")
  edit_answer(tab, ringing)
  other = open_tab("/")
  rename(other, "Orrin", "Maud")
  tab.click("Maud tells Nessa the Bell's true name")
  other.click("Undo")
  expect picked(tab) == [telling] and tab.value(note_field) == "Maud says so."
}

test "the form for editing drops a pick that's no longer on offer, and keeps her note" {
  set_time_limit(180s)
  tab = about_to_save(telling, "On the quay.")
  drown_orrin(open_tab(tab.address()))
  expect picked(tab).is_empty() and tab.is_disabled("Save") and not tab.is_visible(telling)
  for step in ["Nessa learns the Bell's true name from a message that Orrin left", "Save"] {
    tab.click(step)
  }

  expect tab.has_text(css(".answer"), "that Orrin left. On the quay.")
}

// She has picked the second suggestion for the marsh road, and typed a note. Returns her tab and
// another on the same what-if.
fn about_to_take_the_lantern() -> (BrowserTab, BrowserTab) {
  tab = save_the_mentor()
  settle(tab, ["Drop it", "Drop it"])
  for step in [supply, theft] { tab.click(step) }
  tab.type(note_field, "By night.")
  (tab, open_tab(tab.address()))
}

fn expect_still_taking_it(tab: BrowserTab) {
  expect asked(tab) == marsh_road
    and picked(tab) == [theft]
    and tab.value(note_field) == "By night."
  tab.click("Settle this scene")
  visit_scene(tab, marsh_road)
  expect tab.has_text(css(".answer"), "{theft}. By night.")
}

test "the card stays on her scene when an earlier one is put in doubt" {
  set_time_limit(180s)
  (tab, other) = about_to_take_the_lantern()
  if each(false, true) { revise(other, oath) } else { tab.click("Undo") }
  expect marked(tab, "in_doubt")[0] == oath
  expect_still_taking_it(tab)
}

test "her pick and her note are there when her scene has waited for an earlier answer" {
  set_time_limit(180s)
  (tab, other) = about_to_take_the_lantern()
  revise(other, burial)
  expect asked(tab) == burial
  settle(tab, ["Drop it"])
  expect_still_taking_it(tab)
}

test "they're there when a plot hole has come and gone" {
  set_time_limit(180s)
  (tab, other) = about_to_take_the_lantern()
  move_to_chapter(other, "Bryn opens the vault", 3)
  expect tab.has_text(css(".alert"), "can't be followed")
  other.click("Undo")
  expect_still_taking_it(tab)
}

test "they're there when what the scene lacks has only been renamed" {
  set_time_limit(180s)
  (tab, other) = about_to_take_the_lantern()
  rename(other, "Nessa", "Ness")
  expect picked(tab) == ["Ness takes the Tide Lantern from Orrin"]
  rename(other, "Ness", "Nessa")
  expect_still_taking_it(tab)
}

test "a form that's drawn afresh doesn't go back to a cause that she turned from, or has settled" {
  set_time_limit(180s)
  (tab, other) = about_to_take_the_lantern()
  tab.click("Drop it")
  rename(other, "Nessa", "Ness")
  expect picked(tab).is_empty() and tab.is_disabled("Settle this scene")
  settle(tab, ["Drop it"])
  for step in ["Undo", supply] { tab.click(step) }
  expect picked(tab) == ["Orrin gives the Tide Lantern to Ness"] and tab.value(note_field) == ""
}

test "if her scene comes to lack something else, she chooses a remedy again, and her pick is there" {
  set_time_limit(180s)
  (tab, other) = about_to_take_the_lantern()
  write(other, "Pike drowns", price, ["Pike"], outcome: "Pike dies")
  other.click("Save")
  expect asked(tab) == marsh_road
    and picked(tab).is_empty()
    and tab.is_disabled("Settle this scene")
  tab.click(supply)
  expect picked(tab) == ["Pike turns out to be alive", theft]
  expect tab.value(css(".cause:nth-of-type(2) input")) == "By night."
}

test "her pick is there when she has tried another remedy" {
  set_time_limit(180s)
  (tab, _) = about_to_take_the_lantern()
  for step in ["Recast it", supply] { tab.click(step) }
  expect_still_taking_it(tab)
}

test "the form for editing an answer opens on that answer each time, whatever was cancelled" {
  set_time_limit(180s)
  tab = about_to_save(telling, "On the quay.")
  for step in ["Cancel", "Edit this answer"] { tab.click(step) }
  expect picked(tab) == [discovery] and tab.value(note_field) == ""
}

test "her picks outlast a visit to another card, and not one to another screen" {
  set_time_limit(180s)
  (tab, _) = about_to_take_the_lantern()
  for title in ["A bell under the water", marsh_road] { visit_scene(tab, title) }
  expect picked(tab) == [theft] and tab.value(note_field) == "By night."

  tab.click("The story")
  tab.back()
  expect asked(tab) == marsh_road and tab.count(css(".remedy[aria-pressed=true]")) == 0
  tab.click(supply)
  expect picked(tab) == [gift] and tab.value(note_field) == ""
}

test "the form for editing drops an earlier scene that another tab moves past this one" {
  set_time_limit(180s)
  pocket = "Bryn picks a pocket"
  tab = save_the_mentor()
  settle(tab, ["Drop it"])
  give_as_reason(tab, pocket)
  edit_answer(tab, oath)
  move_to_chapter(open_tab("/"), pocket, 5)
  expect picked(tab).is_empty() and tab.is_disabled("Save")
  expect tab.is_visible("What's on offer has changed, so pick a cause.")

  for step in [new_reason, "Save"] { tab.click(step) }
  expect marked(tab, "supplied") == [oath]
  expect tab.texts(css(".timeline ol:nth-of-type(4) .title"))[..3]
    == [burial, "A new reason for “{oath}”", oath]
}
