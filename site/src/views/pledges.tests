import test_tabs { BrowserTab, css, open_tab, role }
import ./steps { add_receipt, confirm, figures, row_with, text_of }

with test_tabs

test "a pledge's row shows how far it has got" {
  tab = open_tab("/?screen=pledges")
  expect row_with(tab, "Marcus")
    == ["Marcus Okafor", "May be in queue", "Feb 19", "$6,000", "$2,000", "$4,000"]
  expect row_with(tab, "Sofia") == ["Sofia Herrera", "On track", "Mar 6", "$1,600", "$0", "$1,600"]
  expect row_with(tab, "Walter")[1] == "Overdue"
  tab.click("Download")
  expect tab.downloads()[0]
    .text()
    .lines()
    .has("Marcus Okafor,May be in queue,6000.00,2000.00,0.00,4000.00")
}

test "a new pledge is counted at once, and a half-filled form says what's missing" {
  tab = open_tab("/?screen=pledges")
  tab.click("Add a pledge")
  tab.click("Save")
  expect text_of(tab, "dialog .alert") == "Say who made the promise."
  tab.type(role(:field, "Donor"), "Zed Young")
  tab.type("Total promised", "1k")
  tab.click("Save")
  expect text_of(tab, "dialog .alert").starts_with("Enter the amount")
  tab.type("Total promised", "$1,200")
  tab.type("First due", "2026-11-30")
  tab.type(role(:field, "Installments"), "4")
  tab.type("How often", "quarterly")
  tab.click("Save")
  expect figures(tab) == ["$88,100", "$39,850", "$48,250"]

  // Two installments of 300 have gone by, on November 30 and February 28. That's just what
  // Northwind's waiting check is for, so the reminder is held.
  tab.click(css("nav a[aria-label=Overdue]"))
  expect text_of(tab, "#on-hold h3").contains("Priya Raman | Zed Young")
  expect text_of(tab, "#on-hold .figure b")
    == "$10,000 | $1,500 | $1,000 | $600 | $600 | $500 | $800 | $1,250"
}

test "a write-off leaves the total, and can be reinstated" {
  tab = open_tab("/?screen=pledges")
  tab.click("Actions for Walter Brandt’s pledge")
  tab.click("Write off the last $2,500")
  expect figures(tab) == ["$84,400", "$39,850", "$44,550"] and text_of(tab, "#count-overdue") == "1"
  expect row_with(tab, "Walter") == ["Walter Brandt", "Written off", "$5,000", "$2,500", "$0"]
  tab.click("Actions for Walter Brandt’s pledge")
  tab.click("Reinstate $2,500")
  expect figures(tab) == ["$86,900", "$39,850", "$47,050"]
}

test "a pledge with payments can't be removed, or cut below them" {
  tab = open_tab("/?screen=pledges")
  tab.click("Actions for Walter Brandt’s pledge")
  tab.click("Remove")
  expect tab.has_text(css(".toasts"), "Receipts are linked to this pledge.")
  tab.click("Actions for Walter Brandt’s pledge")
  tab.click("Edit")
  tab.type("Total promised", "2000")
  tab.click("Save")
  expect tab.has_text(css(".toasts"), "can’t be less than what has been paid")
  tab.type("Total promised", "3000")
  tab.click("Save")
  expect figures(tab) == ["$84,900", "$39,850", "$45,050"]
}

test "a verdict that's half made notices that its pledge has gone" {
  tab = open_tab("/")
  tab.click("Link to Keller Hardware’s promise")
  tab.click("Pledges")
  tab.click("Actions for Keller Hardware’s pledge")
  tab.click("Remove")
  tab.click("Queue")
  expect text_of(tab, "#effect") == "One of these promises has been removed."
    and tab.is_disabled("Confirm")
}

test "an edit doesn't overwrite one that another tab made meanwhile" {
  tabs = [open_tab("/?screen=pledges"), open_tab("/?screen=pledges")]
  for index, tab in tabs {
    tab.click("Actions for Keller Hardware’s pledge")
    tab.click("Edit")
    tab.type("Total promised", "{11_000 + index * 1000}")
  }

  for tab in tabs { tab.click("Save") }
  expect tabs[1].has_text(css(".toasts"), "changed or removed since you opened it")
  expect figures(tabs[1])[0] == "$87,900"
}

test "a pledge that's entered after its donor's gift comes with a warning" {
  tab = open_tab("/?screen=pledges")
  tab.click("Add a pledge")
  tab.type(role(:field, "Donor"), "Walter Brandt")
  expect tab.count(css("#earlier-gifts")) == 0
  tab.type(role(:field, "Donor"), "ama")
  tab.click(role(:option, "Amara Singh"))
  expect tab.value(role(:field, "Donor")) == "Amara Singh"
    and tab.count(role(:option, "Amara Singh")) == 0
  expect text_of(tab, "#earlier-gifts").starts_with("$2,500 from them is counted as new already.")
}

type Way = added | imported | raised | renamed | reinstated

fn choose_action(tab: BrowserTab, donor: Str, action: Str) {
  tab.click("Actions for {donor}’s pledge")
  tab.click(action)
}

test "however a donor comes to owe more, the officer hears of money from them that's counted as new" {
  set_time_limit(120s)
  tab = open_tab("/?screen=pledges")
  choose_action(tab, "Walter Brandt", "Write off the last $2,500")
  tab.click("Queue")
  add_receipt(tab, "W. Brandt", "2345")
  confirm(tab)
  tab.click("Pledges")
  warning = "$2,345 from them is counted as new already."
  expect not tab.screen().contains(warning)

  match each(Way.all) {
    :added => {
      tab.click("Add a pledge")
      tab.type(role(:field, "Donor"), "Walter Brandt")
    }
    :imported => {
      tab.click("Import")
      tab.type("Rows", "Donor,Amount,Due\nWalter Brandt,2345,2027-01-01")
    }
    :raised => {
      choose_action(tab, "Walter Brandt", "Edit")
      expect not tab.screen().contains(warning)
      tab.type("Total promised", "7345")
    }
    :renamed => {
      choose_action(tab, "Keller Hardware", "Edit")
      tab.type(role(:field, "Donor"), "Walter Brandt")
    }
    :reinstated => choose_action(tab, "Walter Brandt", "Reinstate $2,500")
  }

  expect tab.screen().contains(warning)
}
