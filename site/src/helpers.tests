// The names, steps and questions that the page tests share.
import json
import test_tabs { BrowserTab, css, open_tab }
import ./rules/notebook { Notebook }

// Scenes of the supplied saga, and one that the tests add to it.
pub const stand = "The stand on the causeway"
pub const burial = "A boat burial for Orrin"
pub const oath = "Nessa swears revenge"
pub const price = "Pike names a price"
pub const marsh_road = "Nessa lights the marsh road"
pub const voice = "A voice in the flame"
pub const ringing = "Nessa rings the Drowned Bell"
pub const light = "A light for Orrin"
pub const handover = "The handover"

// Causes that the page offers.
pub const gift = "Orrin gives the Tide Lantern to Nessa"
pub const theft = "Nessa takes the Tide Lantern from Orrin"
pub const telling = "Orrin tells Nessa the Bell's true name"
pub const discovery = "Nessa discovers the Bell's true name"
pub const new_reason = "A new scene gives it another reason"
pub const earlier_reason = "An earlier scene is reason enough"

pub const supply = "Supply another cause"
pub const note_field = "Note on the new scene"
pub const place_field = "It goes straight after"
pub const mentor_loses = "“What if Orrin had survived chapter 3?” would lose"

// The heading of the card that's showing.
pub fn asked(tab: BrowserTab) -> Text { tab.texts(css("#desk h2")).join("") }

// The titles in the revised timeline that have this mark.
pub fn marked(tab: BrowserTab, mark: Str) -> List<Text> {
  tab.texts(css(".timeline .is-{mark} .title"))
}

// The causes that are picked, or the suggested cast that is.
pub fn picked(tab: BrowserTab) -> List<Text> {
  tab.texts(css(":is(.cause, .workable) [aria-pressed=true]"))
}

pub fn forecast(tab: BrowserTab) -> List<Text> { tab.texts(css(".forecast p")) }

// What the page says when it asks whether to go ahead.
pub fn question(tab: BrowserTab) -> Text { tab.texts(css("dialog.confirm p")).join("") }

pub fn has_no_dialog(tab: BrowserTab) -> Bool { tab.count(css("dialog")) == 0 }

pub fn copied_outline(tab: BrowserTab) -> Text {
  tab.click("Copy the outline")
  tab.copied() else ""
}

pub fn stored(tab: BrowserTab) -> Notebook {
  json.decode<Notebook>(tab.stored(:local, "notebook") else "")
}

// All that the text has in quotation marks.
pub fn quotations(text: Str) -> List<Text> {
  text.split_text("“").list()[1..].map(rest => Text(rest.cut_text("”").0))
}

// New scenes are passed over, since the title of one may quote another's.
pub fn visit_scene(tab: BrowserTab, title: Str) {
  tab.click(css(".timeline li:not(.is-new_scene) .title", text: title))
}

// Answers the questions in turn, each with the first suggestion for one of these remedies.
pub fn settle(tab: BrowserTab, remedies: [Str]) {
  for remedy in remedies {
    tab.click(remedy)
    tab.click("Settle this scene")
  }
}

// Settles the scene that's being asked about, with an earlier one as its reason.
pub fn give_as_reason(tab: BrowserTab, title: Str) {
  for step in [supply, earlier_reason] { tab.click(step) }
  tab.type("Earlier scene", title)
  tab.click("Settle this scene")
}

pub fn revise(tab: BrowserTab, title: Str) {
  visit_scene(tab, title)
  tab.click("Revise this answer")
}

pub fn edit_answer(tab: BrowserTab, title: Str) {
  visit_scene(tab, title)
  tab.click("Edit this answer")
}

pub fn pick(tab: BrowserTab, field: Str, option: Str) {
  tab.type(field, option)
  tab.click(css("[role=option]", text: option))
}

// Fills in the form for a scene of her own, and leaves it open. She opens it from the card of the
// scene that hers follows, unless she has to stay on the card that she's at.
pub fn write(
  tab: BrowserTab,
  title: Str,
  after: Str,
  cast: [Str],
  need: Str = "",
  outcome: Str = "",
  stays_on_card: Bool = false,
) {
  if stays_on_card {
    tab.click("Add a scene")
    place = tab.texts(css("dialog option")).first_where(it => it.ends_with(". {after}"))
    tab.type(place_field, place else panic("that place should be on offer"))
  } else {
    visit_scene(tab, after)
    tab.click("Add a scene after this")
  }

  tab.type("Title", title)
  for person in cast { pick(tab, "Who's in it", person) }
  if not need.is_empty() { pick(tab, "What it needs", need) }
  if not outcome.is_empty() { pick(tab, "What comes of it", outcome) }
}

pub fn add_handover(tab: BrowserTab) {
  write_handover(tab)
  tab.click("Save")
}

pub fn write_handover(tab: BrowserTab) {
  (need, outcome) = ("Orrin has the Tide Lantern", "Nessa gets the Tide Lantern")
  write(tab, handover, burial, ["Orrin", "Nessa"], need: need, outcome: outcome)
}

// Kills Orrin just before the ringing, so that he can't tell Nessa anything for it.
pub fn drown_orrin(tab: BrowserTab) {
  write(tab, "Orrin drowns", "The eel fleet", ["Orrin"], outcome: "Orrin dies", stays_on_card: true)
  tab.click("Save")
}

// Leaves the story's screen showing.
pub fn rename(tab: BrowserTab, from: Str, to: Str) {
  for step in ["The story", from] { tab.click(step) }
  tab.type("Name", to)
  tab.click("Save")
}

// Leaves the story's screen showing.
pub fn move_to_chapter(tab: BrowserTab, title: Str, chapter: Int) {
  for step in ["The story", "Edit {title}"] { tab.click(step) }
  tab.type("Chapter", "{chapter}")
  tab.click("Save")
}

// Leaves the story's screen showing, with any question that the page asks.
pub fn add_pike_to(tab: BrowserTab, title: Str) {
  tab.click("The story")
  tab.click("Edit {title}")
  pick(tab, "Who's in it", "Pike")
  tab.click("Save")
}

// Saves a copy, and returns a tab in another browser that has opened it at its what-if.
pub fn pass_to_a_friend(tab: BrowserTab) -> BrowserTab {
  for step in ["The story", "Save a copy"] { tab.click(step) }
  friend = open_tab("/?show=story", browser: "friend")
  friend.add_file("bell.json", "application/json", tab.downloads()[0].body)
  friend.type(css("input[type=file]"), "bell.json")
  for step in ["Replace", "What-ifs", css(".saved a")] { friend.click(step) }
  friend
}

// Opens the notebook's first what-if.
pub fn open_what_if(book: Notebook) -> BrowserTab {
  tab = open_tab("/?what_if={book.what_ifs[0].id}")
  tab.store(:local, "notebook", json.encode(book))
  tab
}

pub fn save_the_mentor() -> BrowserTab {
  tab = open_tab("/")
  tab.click("What if Orrin had survived chapter 3?")
  tab
}

// Pike dies with the eel fleet, which puts just "A crown of salt" in doubt.
pub fn kill_pike() -> BrowserTab {
  tab = open_tab("/")
  tab.type("Scene to alter", "8. The eel fleet")
  pick(tab, "What comes of it", "Pike dies")
  tab.click("Follow this change")
  tab
}

// The burial is dropped, and the oath and the marsh road each have a new scene with a note.
pub fn give_three_answers() -> BrowserTab {
  tab = save_the_mentor()
  settle(tab, ["Drop it"])
  tab.click(supply)
  tab.type(note_field, "Orrin is maimed.")
  tab.click("Settle this scene")
  tab.click(supply)
  tab.type(note_field, "On the ferry.")
  settle(tab, [gift])
  tab
}

// The ringing is being asked about, and she has picked this cause and typed this note.
pub fn about_to_settle(cause: Str, note: Str) -> BrowserTab {
  tab = give_three_answers()
  settle(tab, ["Drop it"])
  for step in [supply, cause] { tab.click(step) }
  tab.type(note_field, note)
  tab
}

// The burial is dropped, and she has added a scene called "Orrin rests".
pub fn with_orrin_resting() -> BrowserTab {
  tab = save_the_mentor()
  settle(tab, ["Drop it"])
  write(tab, "Orrin rests", price, ["Orrin"])
  tab.click("Save")
  tab
}

// Goes on from there. Orrin dies after all, so her scene is recast as "Pike rests".
pub fn have_pike_rest_instead(tab: BrowserTab) {
  revise(tab, burial)
  tab.click(supply)
  settle(tab, ["Orrin dies after all"])
  tab.click("Recast it")
  settle(tab, ["Pike takes Orrin's part"])
}
