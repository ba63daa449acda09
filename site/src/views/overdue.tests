import test_tabs { BrowserTab, css, open_tab, role, wait }
import ../rules/helpers { book_of, check_from, terms }
import ./steps {
  advice, arrives, confirm, figures, import_rows, open_book, open_receipt, reminders, text_of,
}

with test_tabs

test "a donor whose money may be in the queue is held back, and the others are listed" {
  tab = open_tab("/?screen=overdue")
  expect text_of(tab, "#to-remind h3") == "Walter Brandt | Grace Adeyemi"
  expect text_of(tab, "#to-remind .figure b") == "$2,500 | $200"
  expect text_of(tab, "#to-remind .figure p") == "47 days late | 40 days late"
  expect text_of(tab, "#to-remind hgroup p").starts_with("$2,700 overdue on 2 promises.")
  expect text_of(tab, "#count-overdue") == "2"
  expect text_of(tab, "#on-hold h3")
    == "Eleanor Whitfield | Ruth Castellano | Tomás Herrera | Priya Raman | Marcus Okafor"
      + " | Sofia Herrera | Cascade Mutual"
  expect text_of(tab, "#on-hold hgroup p")
    .starts_with("$13,600 overdue on 5 promises. $2,050 coming due on 2 promises.")
}

test "a hold leads to its receipt, and the verdict either settles the debt or frees the reminder" {
  tab = open_tab("/?screen=overdue")
  tab.click("Decide $600 from Northwind Labs")
  expect text_of(tab, ".slip h2") == "Northwind Labs"
  confirm(tab)
  tab.back()

  // The trust's 1,800 happens to be Priya's whole balance, so that's still holding her reminder.
  expect text_of(tab, "#to-remind h3") == "Walter Brandt | Grace Adeyemi"
  tab.click("Queue")
  open_receipt(tab, "Las Palomas Trust")
  confirm(tab)
  tab.click("Overdue")

  // The match didn't pay Priya's installment, but the trust paid Tomás's.
  expect text_of(tab, "#to-remind h3") == "Walter Brandt | Priya Raman | Grace Adeyemi"
  expect text_of(tab, "#on-hold h3")
    == "Eleanor Whitfield | Ruth Castellano | Marcus Okafor | Cascade Mutual"
}

test "a reminder is copied, and noted" {
  tab = open_tab("/?screen=overdue")
  tab.click("Write a reminder to Grace Adeyemi")
  tab.click("Copy")
  expect (tab.copied() else "").contains("$200 has fallen due since Jan 20, 2027")
  tab.click("Mark as reminded")
  expect text_of(tab, "#to-remind .badge") == "Reminded Mar 1"
}

test "the download leaves out those who are held back" {
  tab = open_tab("/?screen=overdue")
  tab.click("Download")
  expect tab.downloads()[0].text().lines()[0] == "Donor,Overdue,Due since,Still owed,Last reminded"
  expect tab.downloads()[0].text().lines()[1..]
    == ["Walter Brandt,2500.00,2027-01-13,2500.00,", "Grace Adeyemi,200.00,2027-01-20,900.00,"]
}

test "a page that's left open overnight moves on a day" {
  tab = open_tab("/?screen=overdue")
  wait(24h)
  expect text_of(tab, "#to-remind .figure p") == "48 days late | 41 days late"
}

// Nothing but the officer's word connects the two.
fn link_junes_check_to_grace(tab: BrowserTab) {
  open_receipt(tab, "June Park")
  tab.type("Find another promise or match", "grace")
  tab.click(css("[role=option] span", text: "Grace Adeyemi’s promise"))
}

test "a link by hand holds the reminder before it's confirmed, until it's taken off" {
  tab = open_tab("/")
  link_junes_check_to_grace(tab)
  open_receipt(tab, "Dana Lindqvist")
  tab.click("Overdue")
  expect text_of(tab, "#to-remind h3") == "Walter Brandt"
  tab.click("Decide $150 from June Park")
  tab.click("Call it new")
  expect text_of(tab, "#count-overdue") == "2"
}

test "a receipt that was linked by hand holds the reminder when it's reopened" {
  tab = open_tab("/")
  link_junes_check_to_grace(tab)
  confirm(tab)
  tab.click("Receipts")
  tab.click("Reopen June Park, Feb 25")
  tab.reload()
  open_receipt(tab, "June Park")
  expect text_of(tab, ".option h3") == "Grace Adeyemi"
    and text_of(tab, ".advice .badge") == "Unsure"
  expect text_of(tab, "#count-overdue") == "1"
  confirm(tab)
  expect text_of(tab, "#count-overdue") == "2"
}

test "undoing a verdict that was linked by hand brings back the link, and its hold" {
  tab = open_tab("/")
  link_junes_check_to_grace(tab)
  confirm(tab)
  tab.click("Undo")
  expect text_of(tab, ".linked h3") == "Grace Adeyemi" and text_of(tab, "#count-overdue") == "1"
}

test "a stray click beside a letter doesn't throw away what was written" {
  tab = open_tab("/?screen=overdue")
  tab.click("Write a reminder to Grace Adeyemi")
  tab.type("Letter", "Dear Grace, in my own words")
  tab.point_at(css("dialog"), -30.0, 30.0)
  tab.pointer_down()
  tab.pointer_up()
  wait(1s)
  expect tab.count(css("dialog")) == 1 and tab.value("Letter") == "Dear Grace, in my own words"
}

fn change_donor(tab: BrowserTab, was: Str, now: Str) {
  tab.click("Pledges")
  tab.click("Actions for {was}’s pledge")
  tab.click("Edit")
  tab.type(role(:field, "Donor"), now)
  tab.click("Save")
}

test "a reopened receipt stays beside its promise when the donor's name is corrected" {
  set_time_limit(120s)
  kept = book_of([terms("Bo Park", 1000, "2027-01-01")])
  tab = arrives(kept, check_from("Harbor Bank", 300, "2027-01-05"))
  tab.type("Find another promise or match", "Bo")
  tab.click(css("[role=option] span", text: "Bo Park’s promise"))
  confirm(tab)
  tab.click("Receipts")
  tab.click("Reopen Harbor Bank, Jan 5")
  change_donor(tab, "Bo Park", "Robert Park")
  tab.click("Queue")
  for _ in 0..2 {
    expect text_of(tab, ".option h3, .clues li:first-child")
      == "Robert Park | You linked it to this donor before"
    expect advice(tab) == "New gift | Unsure"
    expect reminders(tab) == "listed: ; held: Robert Park"
    tab.reload()
  }

  tab.click("Link to Robert Park’s promise")
  confirm(tab)
  expect reminders(tab) == "listed: Robert Park | $700; held: "
  expect figures(tab) == ["$1,000", "$300", "$700"]
}

test "a receipt goes on holding a pledge that's moved to another donor, until that's undone" {
  kept = book_of([terms("Bo Park", 1000, "2027-01-01")])
  tab = arrives(kept, check_from("Bo Park", 300, "2027-01-05"))
  change_donor(tab, "Bo Park", "Cy Wu")
  tab.click("Overdue")
  expect text_of(tab, "#on-hold h3") == "Cy Wu" and text_of(tab, "#to-remind h3") == ""
  tab.click("Queue")
  expect advice(tab) == "New gift | Unsure"
  expect text_of(tab, ".clues li:first-child")
    == "It held their reminders before a name on a pledge was corrected"

  tab.click("Undo the last change")
  expect advice(tab) == "Old promise | Likely" and text_of(tab, ".linked h3") == "Bo Park"
  expect reminders(tab) == "listed: ; held: Bo Park"
}

test "a card that many receipts hold leads to the first three, and counts the rest" {
  tab = open_book(book_of([terms("Ann Lee", 1000, "2027-01-01")]))
  rows = [10, 20, 30, 40, 50].map(amount => "\n2027-01-05,Ann Lee,{amount}")
  import_rows(tab, "Date,Payer,Amount{rows.join("")}", "Import 5 receipts")
  tab.click("Overdue")
  expect tab.texts(css("#on-hold footer > *")) == [
    "Decide $10 from Ann Lee",
    "Decide $20 from Ann Lee",
    "Decide $30 from Ann Lee",
    "and 2 more",
  ]
}
