// What many scenes do on the page, or read from it. shop.tests has the steps that call the server.
import test_tabs { BrowserTab }

// The delivery form's title, issue, source and count.
pub fn form_of(tab: BrowserTab) -> List<Text> {
  [tab.value("Title"), tab.value("Issue"), tab.value("Source"), tab.value("Copies")]
}

// This and the next go from a slip to the question.
pub fn ask_to_lower(tab: BrowserTab, copies: Int) {
  tab.click("Lower the count")
  tab.type("Copies that arrived", "{copies}")
  tab.click("Continue")
}

pub fn ask_to_correct(tab: BrowserTab, issue: Int) {
  tab.click("Correct the number")
  tab.type("Right issue number", "{issue}")
  tab.click("Continue")
}
