import test_tabs { css, open_tab }
import ../helpers { asked, pass_to_a_friend, pick, rename, save_the_mentor, settle, stored }
import ../rules/change { Change }

with test_tabs

test "a saved copy opens in a friend's browser, with its answers" {
  set_time_limit(120s)
  tab = save_the_mentor()
  settle(tab, ["Supply another cause"])
  expect asked(pass_to_a_friend(tab)) == "Nessa swears revenge"
}

test "a damaged file or save is reported" {
  set_time_limit(120s)
  tab = open_tab("/?show=story")
  tab.add_file("list.json", "application/json", "[1, 2]".bytes)
  tab.type(css("input[type=file]"), "list.json")
  expect tab.has_text(css(".toast"), "damaged") and tab.count(css(".event")) == 24
  tab.store(:local, "notebook", "[1, 2]")
  expect tab.has_text(css(".alert"), "can't be read")
}

test "a what-if about someone unlisted is never followed, from a file or from the browser's copy" {
  set_time_limit(120s)
  var book = Notebook.of(Saga { ..drowned_bell(), title: "The Other Bell" })
  book.begin(Change { scene: 7, twist: :goes_differently([], [:holds("Zed", "the crown")]) })
  tab = open_tab("/?show=story")
  tab.add_file("bell.json", "application/json", json.encode(book).bytes)
  tab.type(css("input[type=file]"), "bell.json")
  expect tab.has_text(css(".toast"), "damaged") and not tab.is_visible("Replace")

  tab.store(:local, "notebook", json.encode(book))
  expect tab.texts(css("h1")) == ["The Other Bell"]
  tab.visit("/?what_if=25")
  expect tab.is_visible("That what-if isn't in this notebook")
}

test "a circle can list its own story from nothing, and ask about it" {
  set_time_limit(120s)
  tab = open_tab("/?show=story")
  tab.click("Start over")
  tab.click("With a blank story")
  tab.click("Replace")
  tab.click("What-ifs")
  tab.click("List its events")
  tab.type("The story's title", "Hamlet")
  tab.click("New person")
  tab.type("Name", "Polonius")
  tab.click("Save")
  for (title, field, fact) in [
    ("The arras", "What comes of it", "Polonius dies"),
    ("The duel", "What it needs", "Polonius is dead"),
  ] {
    tab.click("Add a scene")
    tab.type("Title", title)
    pick(tab, field, fact)
    tab.click("Save")
  }

  tab.reload()
  expect tab.texts(css("h1")) == ["Hamlet"]
  tab.click("What-ifs")
  tab.click("What if Polonius had survived chapter 1?")
  expect asked(tab) == "The duel"
}

test "starting over with the supplied saga asks first, and is one Undo" {
  set_time_limit(120s)
  people = css(".person-list li")
  tab = save_the_mentor()
  settle(tab, ["Drop it"])
  rename(tab, "Pike", "Roach")
  before = stored(tab)
  expect before.what_ifs[0].answers.keys() == [8]
  for step in ["Start over", "With The Drowned Bell", "Cancel"] { tab.click(step) }
  expect tab.texts(people)[3] == "Roach" and stored(tab) == before

  for step in ["Start over", "With The Drowned Bell", "Replace"] { tab.click(step) }
  expect tab.texts(people)[3] == "Pike" and stored(tab).what_ifs.is_empty()
  tab.click("Undo")
  expect tab.texts(people)[3] == "Roach" and stored(tab) == before
  tab.click("What-ifs")
  expect tab.texts(css(".saved small")) == ["9 scenes still in danger"]
}

test "a notebook that has used up its ids says that it has no room" {
  set_time_limit(120s)
  tab = open_tab("/")
  book = Notebook { ..Notebook.of(drowned_bell()), last_id: 1_000_000_000 }
  tab.store(:local, "notebook", json.encode(book))
  tab.click("What if Orrin had survived chapter 3?")
  expect tab.has_text(css(".toast"), "no room for another scene or what-if")
  expect not tab.has_text(css(".toast"), "tab") and tab.count(css(".saved li")) == 0
}
