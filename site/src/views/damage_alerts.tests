import json
import test_tabs { BrowserTab, css, open_blank_tab, open_tab }
import ../helpers {
  burial, give_three_answers, marked, marsh_road, oath, save_the_mentor, settle, stored,
}
import ../rules/change { Change }

with test_tabs

const one_left_out = "1 what-if was left out"
const unreadable = "What this browser had saved can't be read"

// What each message says, up to its first comma.
fn messages(tab: BrowserTab) -> List<Text> {
  tab.texts(css(".damage p")).map(text => Text(text.cut(',').0))
}

fn download(tab: BrowserTab, place: Int = 1) -> List<u8> {
  tab.click(css(".damage:nth-of-type({place}) button", text: "Download what was saved"))
  tab.downloads().last()?.body else panic("there should be a download")
}

// The browser's copy with more what-ifs, about Zed. It's laid out as the page never would.
fn with_zed(tab: BrowserTab, count: Int = 1) -> Text {
  var book = stored(tab)
  for _ in 0..count {
    book.begin(Change { scene: 7, twist: :goes_differently([], [:holds("Zed", "the crown")]) })
  }

  " \{\"aside\":\t\"Zoë \\u0041\",\r\n{json.encode(book)[1..]}\n"
}

test "a what-if that's left out is reported, with the stored text, until that's dismissed" {
  set_time_limit(120s)
  tab = give_three_answers()
  expect messages(tab).is_empty()
  text = with_zed(tab)
  is_heard = each(true, false)
  tab.store(:local, "notebook", text, is_heard: is_heard)
  if not is_heard { tab.reload() }
  expect marked(tab, "dropped") == [burial] and marked(tab, "supplied") == [oath, marsh_road]
  expect messages(tab) == [one_left_out]

  settle(tab, ["Drop it"])
  tab.reload()
  expect messages(tab) == [one_left_out] and download(tab) == text.bytes
  tab.click("Dismiss")
  tab.reload()
  expect messages(tab).is_empty() and marked(tab, "dropped").size == 2
}

test "so is a copy that can't be read at all" {
  set_time_limit(120s)
  text = each("[1, 2]", "")
  tab = open_blank_tab()
  tab.store(:local, "notebook", text)
  tab.visit("/")
  expect messages(tab) == [unreadable] and tab.is_visible("The Drowned Bell")
  for step in ["What if Orrin had survived chapter 3?", "Undo", "Redo"] { tab.click(step) }
  tab.reload()
  expect messages(tab) == [unreadable] and download(tab) == text.bytes
}

test "a message that's dismissed before any save stays away in every tab, until there's new damage" {
  set_time_limit(120s)
  tab = save_the_mentor()
  other = open_tab("/")
  text = each(with_zed(tab), "[1, 2]")
  tab.store(:local, "notebook", text)
  other.reload()
  expect messages(tab).size == 1 and messages(other).size == 1
  tab.click("Dismiss")
  expect messages(tab).is_empty() and messages(other).is_empty()
  tab.reload()
  expect messages(tab).is_empty()
  expect other.count(css(".saved li")) == if text == "[1, 2]" { 0 } else { 1 }
  tab.store(:local, "notebook", text)
  expect messages(tab).size == 1
}

test "later damage has a message of its own, and leaves the first one's text alone" {
  set_time_limit(120s)
  tab = save_the_mentor()
  text = with_zed(tab, count: 2)
  for damaged in [text, "[1, 2]"] { tab.store(:local, "notebook", damaged) }
  tab.reload()
  expect messages(tab) == ["2 what-ifs were left out", unreadable]
  expect download(tab) == text.bytes and download(tab, place: 2) == "[1, 2]".bytes
  tab.click(css(".damage:nth-of-type(2) button", text: "Dismiss"))
  tab.reload()
  expect messages(tab) == ["2 what-ifs were left out"]
}

test "no save replaces damage that this tab hasn't yet been told of" {
  set_time_limit(120s)
  tab = save_the_mentor()
  settle(tab, ["Drop it", "Drop it"])
  for step in ["Undo", "Drop it"] { tab.click(step) }
  text = with_zed(tab)
  tab.store(:local, "notebook", text, is_heard: false)
  tab.click(each("Settle this scene", "Undo", "Redo"))
  tab.reload()
  expect messages(tab) == [one_left_out] and download(tab) == text.bytes
}

test "with no room to set damage aside, it's still offered, and nothing is saved over it" {
  set_time_limit(120s)
  tab = save_the_mentor()
  text = with_zed(tab)
  tab.store(:local, "notebook", text, is_heard: false)
  tab.set_storage_full(true)
  tab.reload()
  expect messages(tab) == [one_left_out] and download(tab) == text.bytes
  settle(tab, ["Drop it"])
  expect tab.has_text(css(".toast"), "damaged copy") and tab.stored(:local, "notebook") == text

  tab.set_storage_full(false)
  tab.click("Settle this scene")
  tab.reload()
  expect marked(tab, "dropped") == [burial] and download(tab) == text.bytes
}
