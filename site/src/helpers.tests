// Steps and questions that the page tests share.
import json
import test_tabs { BrowserTab, css, open_tab }
import ./rules/notebook { Notebook }
import ./rules/steps { Step }

pub fn save_the_mentor() -> BrowserTab {
  tab = open_tab("/")
  tab.click("What if Orrin had survived chapter 3?")
  tab
}

// Opens the notebook's first what-if.
pub fn open_what_if(book: Notebook) -> BrowserTab {
  tab = open_tab("/?what_if={book.what_ifs[0].id}")
  tab.store(:local, "notebook", json.encode(book))
  tab
}

// All that the text has in quotation marks.
pub fn quotations(text: Str) -> List<Text> {
  text.split_text("“").list()[1..].map(rest => Text(rest.cut_text("”").0))
}

// The titles in the revised timeline that have this mark.
pub fn marked(tab: BrowserTab, mark: Str) -> List<Text> {
  tab.texts(css(".timeline .is-{mark} .title"))
}

pub fn asked(tab: BrowserTab) -> Text { tab.texts(css("#desk h2")).join("") }

pub fn stored(tab: BrowserTab) -> Notebook {
  json.decode<Notebook>(tab.stored(:local, "notebook") else "")
}

pub fn visit_scene(tab: BrowserTab, title: Str) { tab.click(css(".timeline .title", text: title)) }

// Answers the questions in turn, each with the first suggestion for one of these remedies.
pub fn settle(tab: BrowserTab, remedies: [Str]) {
  for remedy in remedies {
    tab.click(remedy)
    tab.click("Settle this scene")
  }
}

pub fn pick(tab: BrowserTab, field: Str, option: Str) {
  tab.type(field, option)
  tab.click(css("[role=option]", text: option))
}

// Unlike `visit_scene`, this never takes a new scene whose title quotes another's for that one.
pub fn visit_step(tab: BrowserTab, step: Step) {
  tab.click(css(".timeline li:not(.is-new_scene) .title", text: step.scene().title))
}

pub fn revise(tab: BrowserTab, title: Str) {
  visit_scene(tab, title)
  tab.click("Revise this answer")
}

// Leaves the story's screen showing.
pub fn rename(tab: BrowserTab, from: Str, to: Str) {
  for step in ["The story", from] { tab.click(step) }
  tab.type("Name", to)
  tab.click("Save")
}

pub fn edit_answer(tab: BrowserTab, title: Str) {
  visit_scene(tab, title)
  tab.click("Edit this answer")
}

pub const stand = "The stand on the causeway"
pub const burial = "A boat burial for Orrin"
pub const oath = "Nessa swears revenge"
pub const marsh_road = "Nessa lights the marsh road"
pub const voice = "A voice in the flame"
pub const ringing = "Nessa rings the Drowned Bell"
pub const light = "A light for Orrin"

pub const gift = "Orrin gives the Tide Lantern to Nessa"
pub const discovery = "Nessa discovers the Bell's true name"
pub const new_reason = "A new scene gives it another reason"
pub const earlier_reason = "An earlier scene is reason enough"

pub const supply = "Supply another cause"
pub const note_field = "Note on the new scene"

// The burial is dropped, and the oath and the marsh road each have a new scene with a note.
pub fn give_three_answers() -> BrowserTab {
  tab = save_the_mentor()
  settle(tab, ["Drop it"])
  tab.click(supply)
  tab.type(note_field, "Orrin is maimed.")
  tab.click("Settle this scene")
  tab.click(supply)
  tab.type(note_field, "On the ferry.")
  settle(tab, [gift])
  tab
}

// Leaves the story's screen showing, with any question that the page asks.
pub fn add_pike_to(tab: BrowserTab, title: Str) {
  tab.click("The story")
  tab.click("Edit {title}")
  pick(tab, "Who's in it", "Pike")
  tab.click("Save")
}
