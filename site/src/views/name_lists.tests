import test_tabs { css, open_tab }
import ../helpers { marked, pick, rename, save_the_mentor, settle, stored, visit_scene }

with test_tabs

test "a new name reaches the what-ifs, and can't be someone else's" {
  set_time_limit(120s)
  tab = save_the_mentor()
  settle(tab, ["Drop it"])
  tab.click("The story")
  tab.click("Orrin")
  expect tab.is_visible("In use, so it can't be deleted.") and not tab.is_visible("Delete")
  tab.type("Name", "nessa ")
  expect tab.is_disabled("Save")
  tab.type("Name", "Maud")
  tab.click("Save")
  expect tab.texts(css(".object-list small")) == ["starts with Maud", "starts with Ysolde"]
  tab.back()
  expect tab.texts(css("h1")) == ["What if Maud had survived chapter 3?"]
  expect marked(tab, "dropped") == ["A boat burial for Maud"]
}

test "a secret can be added with those who know it, and deleted while it's unused" {
  set_time_limit(120s)
  tab = open_tab("/?show=story")
  tab.click("New secret")
  tab.type("Name", "the recipe")
  pick(tab, "Who knows it at the start", "Bryn")
  pick(tab, "Who knows it at the start", "Pike")
  tab.click("Save")
  expect tab.texts(css(".secret-list small")).last() == "starts with Pike and Bryn"
  tab.click("The recipe")
  tab.click("Delete")
  expect tab.count(css(".secret-list li")) == 4
}

test "an object can be renamed and handed on in one save, which is one Undo, or left with nobody" {
  set_time_limit(120s)
  (holder_field, last_object) = ("Who has it at the start", css(".object-list li:last-child *"))
  tab = open_tab("/?show=story")
  for (form, name, holder) in [
    ("New object", "the Reed Pipe", "Pike"),
    ("The Reed Pipe", "the Bone Pipe", "Bryn"),
  ] {
    tab.click(form)
    tab.type("Name", name)
    tab.type(holder_field, holder)
    tab.click("Save")
  }

  expect tab.count(css(".object-list li")) == 5
  expect tab.texts(last_object) == ["The Bone Pipe", "starts with Bryn"]
  tab.click("Undo")
  expect tab.texts(last_object) == ["The Reed Pipe", "starts with Pike"]
  tab.click("The Reed Pipe")
  tab.type(holder_field, "Nobody")
  tab.click("Save")
  expect tab.texts(last_object) == ["The Reed Pipe"]
}

test "a form that holds a name which another tab has changed can't spoil the notebook" {
  set_time_limit(120s)
  (first, second) = (open_tab("/?show=story"), open_tab("/?show=story"))
  first.click("Edit The eel fleet")
  rename(second, "Pike", "Roach")
  first.click("Save")
  expect first.has_text(css(".toast"), "wasn't saved")
  first.reload()
  expect first.texts(css(".event h3"))[19] == "The eel fleet Roach and Bryn"
}

// The name is changed in four places, and "Don" is a part of another word in three.
fn crowning_with(name: Str) -> Text {
  "“Don't drop it,” says {name}. Don’t tell O'Don. It's {name}'s hat, and {name}’ll wear it. "
    + "'{name}' is his name."
}

test "renaming or recasting Don leaves Don't and O'Don alone" {
  set_time_limit(120s)
  tab = open_tab("/")
  rename(tab, "Pike", "Don")
  tab.click("Edit A crown of salt")
  tab.type("What happens", crowning_with("Don"))
  tab.click("Save")
  rename(tab, "Don", "Pike")
  expect stored(tab).saga.scenes[22].summary == crowning_with("Pike")

  for step in ["Undo", "What-ifs"] { tab.click(step) }
  tab.type("Scene to alter", "8. The eel fleet")
  pick(tab, "What comes of it", "Don dies")
  for step in ["Follow this change", "Recast it"] { tab.click(step) }
  tab.type("Don's part", "Ysolde")
  tab.click("Settle this scene")
  visit_scene(tab, "A crown of salt")
  expect tab.texts(css(".summary")) == [crowning_with("Ysolde")]
}
