import json
import test_tabs { css, open_tab }
import ../helpers { asked, marked, move_to_chapter, pick, rename, save_the_mentor, settle }
import ../rules/names
import ../rules/notebook { Notebook }
import ../rules/sample { drowned_bell }

with test_tabs

test "a plot hole is pointed out, and what-ifs wait until it's mended" {
  set_time_limit(120s)
  tab = save_the_mentor()
  move_to_chapter(tab, "Bryn opens the vault", 3)
  expect tab.texts(css(".hole")) == ["Needed, but not so here: Bryn knows who the lost heir is"]
  tab.back()
  expect tab.has_text(css(".alert"), "The original story has plot holes") and asked(tab) == ""

  tab.click("What-ifs")
  expect tab.is_visible("Mend them first") and tab.count(css(".suggested li, .map")) == 0
  expect tab.texts(css(".saved small")) == ["Doesn't fit the story as it is now"]
  tab.back()
  tab.click("Undo")
  expect asked(tab) == "A boat burial for Orrin"
}

test "a new scene needs a title and a chapter, and casts whoever uses something" {
  set_time_limit(120s)
  tab = open_tab("/?show=story")
  tab.click("Add a scene")
  expect tab.is_disabled("Save")
  tab.type("Title", " An omen ")
  tab.type("Chapter", "one")
  expect tab.is_disabled("Save")
  tab.type("Chapter", "1")
  pick(tab, "Who's in it", "Pike")
  pick(tab, "What it needs", "Orrin has the Tide Lantern")
  tab.click("Save")
  expect tab.texts(css(".event h3"))[2] == "An omen Pike and Orrin"
}

test "an edit can be abandoned, and a scene deleted" {
  set_time_limit(120s)
  tab = open_tab("/?show=story")
  tab.click("Edit The eel fleet")
  tab.type("Title", "Oops")
  tab.click("Cancel")
  tab.click("Edit The eel fleet")
  expect tab.value("Title") == "The eel fleet"
  tab.click("Delete the scene")
  expect tab.count(css(".event")) == 23 and not tab.is_visible("Edit The eel fleet")
}

test "a scene can be moved into the next chapter" {
  set_time_limit(120s)
  tab = open_tab("/?show=story")
  tab.focus(css("[aria-label='Chapter 1'] li:nth-of-type(2) > button"))
  for key in ["space", "right", "up", "space"] { tab.press(key) }
  expect tab.texts(css("[aria-label='Chapter 2'] h3"))[0] == "The letter in the binding Tobit"
}

test "taking an object from nowhere is a plot hole, with a hint on mending it" {
  set_time_limit(120s)
  tab = open_tab("/?show=story")
  tab.click("Edit The eel fleet")
  pick(tab, "What comes of it", "Pike gets the Vault Key")
  tab.click("Save")
  expect tab.is_visible("To hand an object over, add who has it to what the scene needs.")
  tab.click("Edit The eel fleet")
  pick(tab, "What it needs", "Bryn has the Vault Key")
  tab.click("Save")
  expect tab.count(css(".hole")) == 0
}

test "a new scene moves with the scene that it leads up to, and stays ahead of it" {
  set_time_limit(120s)
  tab = open_tab("/")
  tab.click("What if, in chapter 4, Bryn hadn't learned who the lost heir is?")
  settle(tab, ["Supply another cause"])
  move_to_chapter(tab, "Bryn opens the vault", 5)
  tab.back()
  expect tab.texts(css(".timeline ol:nth-of-type(5) .title"))[2..] == [
    "A voice in the flame",
    "Bryn learns who the lost heir is from a message that Orrin left",
    "Bryn opens the vault",
  ]
}

test "a new reason for a scene goes by the title that the scene has now" {
  set_time_limit(120s)
  tab = save_the_mentor()
  settle(tab, ["Supply another cause"])
  tab.click("The story")
  tab.click("Edit A boat burial for Orrin")
  tab.type("Title", "The pyre")
  tab.click("Save")
  tab.back()
  expect marked(tab, "new_scene") == ["A new reason for “The pyre”"]
}

test "taking people out of a scene and putting them back keeps every answer" {
  set_time_limit(120s)
  tab = save_the_mentor()
  settle(tab, ["Drop it", "Supply another cause"])
  tab.click("The story")
  tab.click("Edit The stand on the causeway")
  for _ in 0..2 { tab.press_in("Who's in it", "backspace") }
  for person in ["Nessa", "Orrin"] { pick(tab, "Who's in it", person) }
  tab.click("Save")
  expect tab.texts(css(".event h3"))[6] == "The stand on the causeway Nessa and Orrin"
  tab.back()
  expect asked(tab) == "Nessa lights the marsh road"
}

test "a form whose save is refused keeps what was typed, so that it can be mended" {
  set_time_limit(120s)
  (first, second) = (open_tab("/?show=story"), open_tab("/?show=story"))
  first.click("Add a scene")
  first.type("Title", "An omen")
  first.type("What happens", "The eels leave the marsh.")
  pick(first, "Who's in it", "Pike")
  rename(second, "Pike", "Roach")
  first.click("Save")
  expect first.has_text(css(".toast"), "wasn't saved") and first.is_visible("A new scene")

  first.press_in("Who's in it", "backspace")
  pick(first, "Who's in it", "Roach")
  first.click("Save")
  expect second.texts(css(".event h3")).last() == "An omen Roach"
  expect second.texts(css(".event p")).last() == "The eels leave the marsh."
}

test "a form warns before it replaces what another tab has written" {
  set_time_limit(120s)
  (first, second) = (open_tab("/?show=story"), open_tab("/?show=story"))
  first.click("Edit A crown of salt")
  first.type("Title", "A crown")
  expect first.count(css("dialog .alert")) == 0
  second.click("Edit A crown of salt")
  second.type("What happens", "A whole new ending.")
  second.click("Save")
  expect first.texts(css("dialog .alert"))
    == ["Another tab has changed this since you opened it. Saving replaces those changes."]
  expect first.value("Title") == "A crown"
}

type Meddling = summary | chapter | cast | needs | outcomes | deletion | holder | knowers | name

// Makes an edit as another tab would, and returns the button for the form that it makes stale.
fn meddle(edit book: Notebook, meddling: Meddling) -> Str {
  match meddling {
    :summary => book.saga.scenes[23].summary = "Anew."
    :chapter => book.saga.scenes[23].chapter = 10
    :cast => book.saga.scenes[23].cast.push("Pike")
    :needs => book.saga.scenes[23].needs.push(:happened(1))
    :outcomes => book.saga.scenes[23].outcomes.clear()
    :deletion => book.remove_scene(24)
    :holder => book.saga.opening.push(:holds("Pike", "the Vault Key"))
    :knowers => book.saga.opening.push(:knows("Pike", "who the spy is"))
    :name => names.rename(edit book, :person, "Pike", "Roach")
  }

  match meddling {
    :holder => "The Vault Key"
    :knowers => "Who the spy is"
    :name => "Pike"
    else => "Edit A light for Orrin"
  }
}

test "each form warns of any change to what it holds, and no other form does" {
  set_time_limit(120s)
  meddling = each(Meddling.all)
  var book = Notebook.of(drowned_bell())
  stale = meddle(edit book, meddling)
  for form in [stale, "Edit A bell under the water", "Bryn", "Add a scene", "New secret"] {
    tab = open_tab("/?show=story", browser: form)
    tab.click(form)
    tab.store(:local, "notebook", json.encode(book))
    expect tab.count(css("dialog .alert")) == if form == stale { 1 } else { 0 }
  }
}
