import json
import test_tabs { BrowserTab, css, open_tab }
import ../helpers { asked, marked, settle, supply, visit_scene }
import ../rules/notebook { Notebook }
import ../rules/sample { drowned_bell }
import ../rules/weaving { with_both_scenes }

with test_tabs

test "the timeline and the map mark her scenes, which are named as reasons and can be causes" {
  set_time_limit(120s)
  book = Notebook { saga: drowned_bell(), what_ifs: [with_both_scenes()], last_id: 31 }
  tab = open_tab("/?what_if=25")
  tab.store(:local, "notebook", json.encode(book))
  expect tab.texts(css(".timeline .own button"))
    == ["The handover Your scene", "The warning Your scene"]
  expect tab.count(css(".stop.own")) == 2 and tab.texts(css(".tally li")).last() == "Your scenes 2"

  tab.click(supply)
  tab.click("An earlier scene is reason enough")
  tab.type("Earlier scene", "The handover")
  tab.click("Settle this scene")
  visit_scene(tab, "Nessa swears revenge")
  expect tab.is_visible("It now follows from “The handover”.")

  visit_scene(tab, "Nessa lights the marsh road")
  expect tab.texts(css(".links button")) == ["The handover"]
  visit_scene(tab, "Calder takes the night watch")
  expect tab.texts(css(".doubt dd")).last() == "The warning Your scene As written"
  tab.click("The warning (your scene): As written")
  expect asked(tab) == "The warning" and tab.is_visible("Orrin names him.")
}
