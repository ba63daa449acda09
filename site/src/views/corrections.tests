// Correcting the name of a promise's donor.
import test_tabs { css, role }
import ../rules/helpers { book_of, check_from, terms }
import ./steps { advice, arrives, confirm, figures, reminders, text_of }

with test_tabs

test "a reopened receipt stays beside its promise when the donor's name is corrected" {
  set_time_limit(120s)
  kept = book_of([terms("Bo Park", 1000, "2027-01-01")])
  tab = arrives(kept, check_from("Harbor Bank", 300, "2027-01-05"))
  tab.type("Find another promise or match", "Bo")
  tab.click(css("[role=option] span", text: "Bo Park’s promise"))
  confirm(tab)
  tab.click("Receipts")
  tab.click("Reopen Harbor Bank, Jan 5")
  tab.click("Pledges")
  tab.click("Actions for Bo Park’s pledge")
  tab.click("Edit")
  tab.type(role(:field, "Donor"), "Robert Park")
  tab.click("Save")
  tab.click("Queue")
  for _ in 0..2 {
    expect text_of(tab, ".option h3, .clues li:first-child")
      == "Robert Park | You linked it to this donor before"
    expect advice(tab) == "New gift | Unsure"
    expect reminders(tab) == "listed: ; held: Robert Park"
    tab.reload()
  }

  tab.click("Link to Robert Park’s promise")
  confirm(tab)
  expect reminders(tab) == "listed: Robert Park | $700; held: "
  expect figures(tab) == ["$1,000", "$300", "$700"]
}
