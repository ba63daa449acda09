// Steps and questions that the page tests share.
import json
import test_tabs { BrowserTab, css, open_tab, role, wait }
import ../rules/book { Book }
import ../rules/receipt { Receipt }

// What's raised, received and still promised.
pub fn figures(tab: BrowserTab) -> List<Text> { tab.texts(css(".equation dd")) }

pub fn open_receipt(tab: BrowserTab, payer: Str) { tab.click(css(".payer", text: payer)) }

pub fn confirm(tab: BrowserTab) {
  tab.click("Confirm")
  wait(1s)
}

pub fn text_of(tab: BrowserTab, selector: Str) -> Text { tab.texts(css(selector)).join(" | ") }

// The cells of the table's row that has this text in it.
pub fn row_with(tab: BrowserTab, text: Str) -> List<Text> {
  at = tab.texts(css("tbody tr")).find_where(row => row.contains(text)) else return []
  tab.texts(css("tbody tr:nth-child({at + 1}) td")).filter(cell => not cell.is_blank())
}

pub fn add_receipt(tab: BrowserTab, payer: Str, amount: Str) {
  tab.click("Add a receipt")
  tab.type(role(:field, "Payer"), payer)
  tab.type(role(:field, "Amount"), amount)
  tab.click("Save")
}

pub fn restore(tab: BrowserTab, text: Str) {
  tab.add_file("backup.json", "application/json", text.bytes)
  tab.click("This appeal")
  tab.click("Restore a backup or the sample")
  tab.type(css("input[type=file]"), "backup.json")
}

pub fn import_rows(tab: BrowserTab, rows: Str, button: Str) {
  tab.click("Import")
  tab.type("Rows", rows)
  tab.click(button)
}

pub fn itemize(tab: BrowserTab, rows: Str, button: Str) {
  tab.click("Itemize")
  tab.type("Rows", rows)
  tab.click(button)
}

pub fn open_book(kept: Book) -> BrowserTab {
  tab = open_tab("/")
  restore(tab, json.encode(kept))
  tab
}

// Opens the book with this receipt waiting in it.
pub fn arrives(take kept: Book, arrived: Receipt) -> BrowserTab {
  kept.ledger.add_receipt(arrived)
  open_book(kept)
}

pub fn reminders(tab: BrowserTab) -> Text {
  tab.visit("/?screen=overdue")
  listed = text_of(tab, "#to-remind h3, #to-remind .figure b")
  held = text_of(tab, "#on-hold h3")
  tab.visit("/")
  "listed: {listed}; held: {held}"
}

pub fn to_thank(tab: BrowserTab) -> Text {
  tab.visit("/?screen=thanks")
  listed = text_of(tab, "main h3")
  tab.visit("/")
  listed
}

// The stamp on the receipt, and how sure the page is of it.
pub fn advice(tab: BrowserTab) -> Text { text_of(tab, ".stamp, .advice .badge") }
