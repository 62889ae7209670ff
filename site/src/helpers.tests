// Steps and questions that the page tests share.
import test_tabs { BrowserTab, css, open_tab }

pub fn save_the_mentor() -> BrowserTab {
  tab = open_tab("/")
  tab.click("What if Orrin had survived chapter 3?")
  tab
}

// The titles in the revised timeline that have this mark.
pub fn marked(tab: BrowserTab, mark: Str) -> List<Text> {
  tab.texts(css(".timeline .is-{mark} .title"))
}

pub fn asked(tab: BrowserTab) -> Text { tab.texts(css("#desk h2")).join("") }

pub fn visit_scene(tab: BrowserTab, title: Str) { tab.click(css(".timeline .title", text: title)) }

// Answers the questions in turn, each with the first suggestion for one of these remedies.
pub fn settle(tab: BrowserTab, remedies: [Str]) {
  for remedy in remedies {
    tab.click(remedy)
    tab.click("Settle this scene")
  }
}

pub fn pick(tab: BrowserTab, field: Str, option: Str) {
  tab.type(field, option)
  tab.click(css("[role=option]", text: option))
}
