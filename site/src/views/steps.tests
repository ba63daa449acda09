// Steps and questions that the page tests share.
import test_tabs { BrowserTab, css, wait }

// What's raised, received and still promised.
pub fn figures(tab: BrowserTab) -> List<Text> { tab.texts(css(".equation dd")) }

pub fn open_receipt(tab: BrowserTab, payer: Str) { tab.click(css(".payer", text: payer)) }

pub fn confirm(tab: BrowserTab) {
  tab.click("Confirm")
  wait(1s)
}

pub fn text_of(tab: BrowserTab, selector: Str) -> Text { tab.texts(css(selector)).join(" | ") }
