import json
import test_tabs { BrowserTab, css, open_tab }
import ./helpers { has_no_dialog, settle }
import ./rules/change { Change }

with test_tabs

// Each way in which the page changes a notebook without replacing it, and whether that takes an id.
table Deed       | takes_id: Bool {
  suggest        | true
  alter          | true
  add_scene      | true
  add_own_scene  | true
  answer         | false
  delete_what_if | false
  retitle_scene  | false
  delete_scene   | false
  retitle_story  | false
  add_name       | false
  rename         | false
}

fn perform(tab: BrowserTab, deed: Deed) {
  if deed is not :suggest | :alter | :add_own_scene | :answer | :delete_what_if {
    tab.click("The story")
  }

  match deed {
    :suggest => tab.click("What if Tobit had survived chapter 6?")
    :alter => {
      tab.type("Scene to alter", "1. A bell under the water")
      for step in ["It never happens", "Follow this change"] { tab.click(step) }
    }
    :add_own_scene => {
      tab.click(css(".saved a"))
      fill_in(tab, "Add a scene", "Title")
    }
    :answer => {
      tab.click(css(".saved a"))
      settle(tab, ["Drop it"])
    }
    :delete_what_if => for step in [css(".saved .delete"), "Delete"] { tab.click(step) }
    :add_scene => fill_in(tab, "Add a scene", "Title")
    :retitle_scene => fill_in(tab, "Edit The eel fleet", "Title")
    :delete_scene => for step in ["Edit The eel fleet", "Delete the scene"] { tab.click(step) }
    :retitle_story => {
      tab.type("The story's title", "Roach")
      tab.press("enter")
    }
    :add_name => fill_in(tab, "New person", "Name")
    :rename => fill_in(tab, "Pike", "Name")
  }
}

fn fill_in(tab: BrowserTab, form: Str, field: Str) {
  tab.click(form)
  tab.type(field, "Roach")
  tab.click("Save")
}

test "in a lone tab, a change is refused just when it needs an id and there's none, and says so" {
  set_time_limit(120s)
  (deed, ids_left) = (each(Deed.all), each(0, 1))
  var full = Notebook.of(drowned_bell())
  full.begin(Change { scene: 7, twist: :never_happens })
  full.last_id = 1_000_000_000 - ids_left
  tab = open_tab("/")
  tab.store(:local, "notebook", json.encode(full))
  perform(tab, deed)

  is_refused = deed.takes_id and ids_left == 0
  expect (tab.stored(:local, "notebook") == json.encode(full)) == is_refused
  expect tab.texts(css(".toast")).join("")
    == if is_refused {
      "That wasn't saved. This notebook has no room for another scene or what-if. ×"
    } else {
      ""
    }
}

test "in a lone tab, whatever a form offers to save is saved" {
  set_time_limit(120s)
  (form, field) = each(("New person", "Name"), ("The Vault Key", "Name"), ("Add a scene", "Title"))
  tab = open_tab("/?show=story")
  tab.click(form)
  for typed in ["", " ", "\u{a0}", "\u{3000} ", "\u{200b}", "\u{a0}Roach"] {
    tab.type(field, typed)
    if tab.is_enabled("Save") { tab.click("Save") }
    expect tab.count(css(".toast")) == 0
  }

  expect has_no_dialog(tab)
}
