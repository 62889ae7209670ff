import test_tabs { css, open_tab }
import ../helpers { asked, marked, pick, rename, settle }

with test_tabs

test "if someone else dies in the mentor's place, the burial can be theirs" {
  set_time_limit(120s)
  tab = open_tab("/")
  tab.click("The stand on the causeway: As written")
  expect tab.is_disabled("Follow this change")
  tab.click(css(".chip-remove"))
  pick(tab, "What comes of it", "Nessa dies")
  pick(tab, "What comes of it", "Pike gets the Tide Lantern")
  pick(tab, "What comes of it", "Nessa gets the Tide Lantern")
  tab.click("Follow this change")
  expect tab.texts(css("h1")) == [
    "What if, in chapter 3, Orrin had lived, Nessa had died and Nessa had come by the Tide Lantern?",
  ]
  settle(tab, ["Recast it"])
  expect marked(tab, "recast") == ["A boat burial for Nessa"]
}

test "a change that nothing depends on goes straight to the advice" {
  set_time_limit(120s)
  tab = open_tab("/")
  tab.type("Scene to alter", "8. The eel fleet")
  tab.click("It never happens")
  expect tab.texts(css(".preview"))
    == ["What if “The eel fleet” had never happened? That endangers 0 scenes."]

  // A dialog that was canceled starts afresh.
  tab.click("Cancel")
  tab.type("Scene to alter", "8. The eel fleet")
  expect tab.is_disabled("Follow this change")

  tab.click("It never happens")
  tab.click("Follow this change")
  expect asked(tab) == "The story holds without a new scene"
  expect tab.texts(css(".to-cut button")) == ["The eel fleet"]
}

test "a change that holds a name which another tab has changed isn't saved" {
  set_time_limit(120s)
  (first, second) = (open_tab("/"), open_tab("/?show=story"))
  first.click("The stand on the causeway: As written")
  pick(first, "What comes of it", "Pike dies")
  rename(second, "Pike", "Roach")
  first.click("Follow this change")
  expect first.has_text(css(".toast"), "wasn't saved") and first.address() == "/"
  first.reload()
  expect first.count(css(".saved li")) == 0 and first.texts(css(".names li")).has("Roach")
}
