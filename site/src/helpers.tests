// Steps and questions that the page tests share.
import test_tabs { BrowserTab, css, open_tab }

pub fn save_the_mentor() -> BrowserTab {
  tab = open_tab("/")
  tab.click("What if Orrin had survived chapter 3?")
  tab
}

// The titles in the revised timeline that have this mark.
pub fn marked(tab: BrowserTab, mark: Str) -> List<Text> {
  tab.texts(css(".timeline .is-{mark} .title"))
}
