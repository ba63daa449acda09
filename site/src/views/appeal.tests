import test_tabs { BrowserTab, css, open_tab, role, wait }
import ./steps { add_receipt, confirm, figures, restore, text_of }

with test_tabs

fn start_own(tab: BrowserTab) {
  tab.click("Start your own")
  tab.type(role(:field, "Name"), "Winter shelter")
  tab.type("Currency", "gbp")
  tab.click("Start")
}

test "a new appeal starts empty, and each screen says so" {
  tab = open_tab("/")
  start_own(tab)
  expect figures(tab) == ["£0", "£0", "£0"] and not tab.is_visible("Start your own")
  for (screen, sentence) in [
    ("Overdue", "Nobody needs a reminder today."),
    ("Overdue", "A promise that’s up to date appears here 30 days before its next installment."),
    ("Thanks", "Nobody is waiting to be thanked."),
    ("Pledges", "There are no pledges yet."),
    ("Receipts", "Nothing has arrived yet."),
    ("Ties", "Add the spouses, foundations and employers that you know of."),
    ("Queue", "Nothing has arrived yet"),
  ] {
    tab.click(css("nav a[aria-label={screen}]"))
    expect tab.is_visible(sentence)
  }

  add_receipt(tab, "Ann Lee", "20")
  confirm(tab)
  expect figures(tab) == ["£20", "£20", "£0"]
}

test "the goal can be changed without touching the ledger" {
  tab = open_tab("/")
  tab.click("This appeal")
  tab.click("Name, goal and currency")
  tab.type("Goal, if any", "lots")
  tab.click("Save")
  expect text_of(tab, "dialog .alert").starts_with("Enter the amount")
  tab.type("Goal, if any", "50,000")
  tab.click("Save")
  expect text_of(tab, "#goal") == "173% of $50,000"
}

test "a backup brings everything back, unless it has been made to overpay a pledge" {
  tab = open_tab("/")
  confirm(tab)
  tab.click("This appeal")
  tab.click("Download a backup")
  saved = tab.downloads()[0].text()
  start_own(tab)

  restore(tab, saved.replace("40000.00", "25000.00"))
  expect text_of(tab, "dialog .danger").ends_with("Nothing was changed.")
  tab.click("Cancel")
  restore(tab, saved)
  expect figures(tab) == ["$86,900", "$49,850", "$37,050"]
}

test "the page says when it can't read or save the book" {
  tab = open_tab("/")
  tab.store(:unsent, "appeal", "damaged")
  expect text_of(tab, "main > .danger").starts_with("The appeal that was saved here can’t be read")
  tab.set_storage_full(true)
  confirm(tab)
  expect text_of(tab, "main > .danger").starts_with("This browser couldn’t save")
  expect figures(tab) == ["$86,900", "$49,850", "$37,050"]

  // What couldn't be saved isn't taken for another tab's change, and goes with the next save.
  confirm(tab)
  tab.set_storage_full(false)
  confirm(tab)
  tab.reload()
  expect text_of(tab, "#count-queue") == "4"
}

test "no change is made to an appeal that has changed unseen, until the page has shown it" {
  set_time_limit(120s)
  (screen, presses) = each(
    ("queue", "Confirm"),
    ("queue", "Edit or remove this receipt > Remove"),
    ("pledges", "Actions for Walter Brandt’s pledge > Write off the last $2,500"),
    ("thanks", "Mark Amara Singh as thanked"),
    ("receipts", "Reopen Amara Singh, Feb 14"),
    ("ties", "Forget that Dana Lindqvist is Marcus Okafor’s spouse"),
  )

  other = open_tab("/", browser: "laptop")
  add_receipt(other, "Zed Young", "5")
  newest = other.stored(:unsent, "appeal")
  tab = open_tab("/?screen={screen}", browser: "desk")
  tab.store(:unsent, "appeal", newest, is_heard: false)
  for target in presses.split_text(" > ") { tab.click(target) }
  expect tab.stored(:unsent, "appeal") == newest and text_of(tab, "#count-queue") == "8"

  wait(1s)
  for target in presses.split_text(" > ") { tab.click(target) }
  expect tab.stored(:unsent, "appeal") != newest
}

test "a backup from before links and imports were remembered still opens" {
  tab = open_tab("/")
  tab.click("This appeal")
  tab.click("Download a backup")
  older = tab.downloads()[0].text().replace(`,"linked_to":[]`, "").replace(`,"imported":[]`, "")
  expect not older.contains("linked_to") and not older.contains("imported")
  start_own(tab)
  restore(tab, older)
  expect figures(tab) == ["$86,900", "$39,850", "$47,050"]
}

test "work on the desk doesn't carry over to an appeal that replaces this one" {
  tab = open_tab("/")
  tab.click("Link to Keller Hardware’s promise")
  confirm(tab)
  tab.click("This appeal")
  tab.click("Restore a backup or the sample")
  tab.click("Open the sample")
  expect text_of(tab, ".linked h3") == "Eleanor Whitfield"
}
