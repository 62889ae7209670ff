import test_tabs { css, open_tab }
import ./helpers { marked, save_the_mentor }

with test_tabs

test "a suggestion says how many scenes it endangers" {
  tab = open_tab("/")
  expect tab.texts(css(".suggested .tile-title"))[..2]
    == ["What if Orrin had survived chapter 3?", "What if Tobit had survived chapter 6?"]
  expect tab.texts(css(".suggested small"))[..2] == ["Endangers 10 scenes", "Endangers 4 scenes"]
}

test "a what-if shows what it puts in doubt, and is kept after a reload" {
  tab = save_the_mentor()
  tab.reload()
  expect marked(tab, "in_doubt") == ["A boat burial for Orrin", "Nessa swears revenge"]
  expect tab.texts(css(".tally li")) == ["As written 13", "The change 1", "In doubt 2", "At risk 8"]
  tab.click("What-ifs")
  expect tab.texts(css(".saved small")) == ["10 scenes still in danger"]
}

test "an address for a what-if that isn't there says so" {
  expect open_tab("/?what_if=99").is_visible("That what-if isn't in this notebook")
}
