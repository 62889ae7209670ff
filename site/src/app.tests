import test_tabs { css, open_tab }
import ./helpers {
  asked, burial, gift, light, marked, marsh_road, new_reason, oath, ringing, save_the_mentor,
  settle, stand, supply, telling, voice,
}

with test_tabs

test "a suggestion says how many scenes it endangers" {
  set_time_limit(120s)
  tab = open_tab("/")
  expect tab.texts(css(".suggested .tile-title"))[..2]
    == ["What if Orrin had survived chapter 3?", "What if Tobit had survived chapter 6?"]
  expect tab.texts(css(".suggested small"))[..2] == ["Endangers 10 scenes", "Endangers 4 scenes"]
}

test "a what-if shows what it puts in doubt, and is kept after a reload" {
  set_time_limit(120s)
  tab = save_the_mentor()
  tab.reload()
  expect marked(tab, "in_doubt") == ["A boat burial for Orrin", "Nessa swears revenge"]
  expect tab.texts(css(".tally li")) == ["As written 13", "The change 1", "In doubt 2", "At risk 8"]
  tab.click("What-ifs")
  expect tab.texts(css(".saved small")) == ["10 scenes still in danger"]
}

test "the example in README.md runs as shown" {
  set_time_limit(120s)
  answers: List<(Text, List<Text>)> = [
    (burial, ["Drop it"]),
    (oath, [supply, new_reason]),
    (marsh_road, [supply, gift]),
    (voice, ["Drop it"]),
    (ringing, [supply, telling]),
    (light, ["Drop it"]),
  ]
  tab = save_the_mentor()
  for (title, clicks) in answers {
    expect asked(tab) == title
    for click in clicks { tab.click(click) }
    tab.click("Settle this scene")
  }

  expect asked(tab) == "You have 3 new scenes to write"
  expect tab.texts(css(".to-write li"))[1]
    == "{gift} It has to show this: Nessa gets the Tide Lantern. "
      + "Put it after “{stand}” (chapter 3), and before “{marsh_road}” (chapter 5)."
}

test "an address for a what-if that isn't there says so" {
  set_time_limit(120s)
  expect open_tab("/?what_if=99").is_visible("That what-if isn't in this notebook")
}

test "an answer and a deletion can be undone" {
  set_time_limit(120s)
  tab = save_the_mentor()
  settle(tab, ["Drop it"])
  tab.press("control+z")
  expect asked(tab) == "A boat burial for Orrin"
  tab.click("Redo")
  expect asked(tab) == "Nessa swears revenge"

  tab.click("What-ifs")
  tab.click("Delete: What if Orrin had survived chapter 3?")
  tab.click("Delete")
  expect tab.count(css(".saved li")) == 0
  tab.click("Undo")
  expect tab.texts(css(".saved small")) == ["9 scenes still in danger"]
}

test "two tabs share their answers, and one can't undo the other's" {
  set_time_limit(120s)
  first = save_the_mentor()
  second = open_tab(first.address())
  first.click("Drop it")
  settle(second, ["Supply another cause"])
  expect asked(first) == "Nessa swears revenge"
  expect first.is_disabled("Settle this scene") and first.is_disabled("Undo")
}

test "every screen fits a phone" {
  set_time_limit(180s)
  tab = open_tab("/")
  tab.resize(390, 800)
  for step in [
    "What if Orrin had survived chapter 3?",
    "Supply another cause",
    "The story",
    "What-ifs",
  ] {
    tab.click(step)
    expect not tab.overflows_horizontally(css("html"))
  }
}

test "clicking and typing at random breaks nothing" {
  set_time_limit(300s)
  save_the_mentor().run_random_steps(40)
  open_tab("/?show=story").run_random_steps(40)
}
