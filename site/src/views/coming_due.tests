// The list of what's coming due, on the Overdue screen. Today is 2027-03-01.
import test_tabs { BrowserTab, css, open_tab, wait }
import ../rules/helpers { book_of, check_from, terms, to_match }
import ../rules/pledge { Terms }
import ./steps { add_receipt, advice, arrives, confirm, figures, open_book, text_of }

with test_tabs

fn ann() -> Terms { terms("Ann Lee", 1200, "2027-03-10", 4) }

fn open_overdue(promises: [Terms]) -> BrowserTab {
  tab = open_book(book_of(promises))
  tab.click("Overdue")
  tab
}

fn cards(tab: BrowserTab, list: Str) -> Text {
  text_of(tab, "#{list} h3, #{list} .figure b, #{list} .figure p")
}

fn coming(tab: BrowserTab) -> Text { cards(tab, "coming-due") }

fn summary(tab: BrowserTab) -> Text { text_of(tab, "#coming-due hgroup p") }

fn downloaded(tab: BrowserTab) -> List<Text> {
  tab.click("Download what’s coming due")
  tab.downloads()[0].text().lines().map(line => "{line}")
}

fn receive(tab: BrowserTab, payer: Str, amount: Str) {
  tab.click("Queue")
  add_receipt(tab, payer, amount)
}

fn pay(tab: BrowserTab, payer: Str, amount: Str) {
  receive(tab, payer, amount)
  expect text_of(tab, ".linked h3") == payer
  confirm(tab)
  tab.click("Overdue")
}

test "an installment that's near has a card and a friendly letter, and isn't counted as overdue" {
  tab = open_overdue([ann()])
  expect coming(tab) == "Ann Lee | $300 | Mar 10, in 9 days"
  expect summary(tab) == "$300 coming due on 1 promise."
  expect cards(tab, "to-remind") == "" and tab.count(css("#count-overdue")) == 0
  tab.click("Write a reminder to Ann Lee, coming due")
  expect tab.value("Letter").lines() == [
    "Dear Ann Lee,",
    "",
    "Thank you again for your promise to our appeal, “Roof”. This is just a friendly note that $300 is due on Mar 10, 2027.",
    "",
    "If it’s already on its way, thank you. We’re so glad to have your support.",
  ]
  expect figures(tab) == ["$1,200", "$0", "$1,200"]
}

test "the list runs from today to 30 days on, and follows the date" {
  tab = open_overdue([
    terms("Bo Park", 100, "2027-03-31"),
    terms("Cy Wu", 200, "2027-03-01"),
    terms("Di Fox", 300, "2027-04-01"),
    terms("Gus Pike", 400, "2027-02-28"),
  ])

  expect coming(tab) == "Cy Wu | $200 | Mar 1, today | Bo Park | $100 | Mar 31, in 30 days"
  expect summary(tab) == "$300 coming due on 2 promises."
  expect cards(tab, "to-remind") == "Gus Pike | $400 | 1 day late"
  wait(24h)
  expect coming(tab) == "Bo Park | $100 | Mar 31, in 29 days | Di Fox | $300 | Apr 1, in 30 days"
  expect cards(tab, "to-remind") == "Gus Pike | $400 | 2 days late | Cy Wu | $200 | 1 day late"
}

test "a donor is asked for just what the installment still needs" {
  tab = open_overdue([ann()])
  pay(tab, "Ann Lee", "120")
  expect coming(tab) == "Ann Lee | $180 | Mar 10, in 9 days"
  tab.click("Write a reminder to Ann Lee, coming due")
  expect tab.value("Letter").contains("that $180 is due on Mar 10, 2027.")
  tab.click("Close")
  pay(tab, "Ann Lee", "180")
  expect coming(tab) == "" and summary(tab) == "$0 coming due on 0 promises."
}

test "a promise that's overdue isn't coming due until it has caught up" {
  tab = open_overdue([terms("Bo Park", 1200, "2027-02-15", 12, :monthly)])
  expect cards(tab, "to-remind") == "Bo Park | $100 | 14 days late" and coming(tab) == ""
  pay(tab, "Bo Park", "100")
  expect cards(tab, "to-remind") == "" and coming(tab) == "Bo Park | $100 | Mar 15, in 14 days"
}

test "a promise that's written off leaves the list, until it's reinstated" {
  tab = open_overdue([ann()])
  for (step, listed) in [
    ("Write off the last $1,200", ""),
    ("Reinstate $1,200", "Ann Lee | $300 | Mar 10, in 9 days"),
  ] {
    tab.click("Pledges")
    tab.click("Actions for Ann Lee’s pledge")
    tab.click(step)
    tab.click("Overdue")
    expect coming(tab) == listed
  }
}

test "a card that's marked as reminded stays, and no total changes" {
  tab = open_overdue([ann()])
  tab.click("Write a reminder to Ann Lee, coming due")
  tab.click("Mark as reminded")
  expect text_of(tab, "#coming-due .badge") == "Reminded Mar 1"
  tab.reload()
  expect coming(tab) == "Ann Lee | $300 | Mar 10, in 9 days"
  expect text_of(tab, "#coming-due .badge") == "Reminded Mar 1"
  expect figures(tab) == ["$1,200", "$0", "$1,200"]
  expect downloaded(tab)
    == ["Donor,Amount,Due,Still owed,Last reminded", "Ann Lee,300.00,2027-03-10,1200.00,2027-03-01"]
}

test "a donor can be late on one promise and coming due on another" {
  tab = open_overdue([
    to_match("Northwind Labs", 500, "Ann Lee", "2027-03-20"),
    terms("Ann Lee", 500, "2027-03-20"),
    terms("Ann Lee", 50, "2027-01-01"),
  ])

  expect coming(tab)
    == "Ann Lee | $500 | Mar 20, in 19 days | Northwind Labs | $500 | Mar 20, in 19 days"
  expect cards(tab, "to-remind") == "Ann Lee | $50 | 59 days late"
  expect text_of(tab, "#count-overdue") == "1"
}

test "a receipt that might be hers holds her early reminder until it has a verdict" {
  tab = open_overdue([ann()])
  receive(tab, "Harbor Bank", "300")
  tab.click("Overdue")
  expect coming(tab) == "" and cards(tab, "on-hold") == "Ann Lee | $300 | Mar 10, in 9 days"
  expect summary(tab) == "$0 coming due on 0 promises. “Don’t remind yet” has 1 more."
  expect text_of(tab, "#coming-due .nothing, #on-hold .nothing")
    == "Nobody can be reminded early until their receipts have verdicts."
  expect tab.is_disabled("Download what’s coming due")
  expect text_of(tab, "#on-hold button") == "Decide $300 from Harbor Bank"
  tab.click("Decide $300 from Harbor Bank")
  confirm(tab)
  tab.click("Overdue")
  expect coming(tab) == "Ann Lee | $300 | Mar 10, in 9 days" and cards(tab, "on-hold") == ""
}

test "the download is in the list's order, and leaves out those who are late or held back" {
  tab = open_overdue([
    ann(),
    terms("Di Fox", 400, "2027-03-05"),
    terms("Cy Wu", 200, "2027-03-05"),
    terms("Bo Park", 100, "2027-03-02"),
    terms("Gus Pike", 50, "2027-02-28"),
  ])

  pay(tab, "Ann Lee", "120")
  receive(tab, "Bo Park", "7")
  tab.click("Overdue")
  expect text_of(tab, "#coming-due h3") == "Cy Wu | Di Fox | Ann Lee"
  expect downloaded(tab)[1..] == [
    "Cy Wu,200.00,2027-03-05,200.00,",
    "Di Fox,400.00,2027-03-05,400.00,",
    "Ann Lee,180.00,2027-03-10,1080.00,",
  ]
}

test "a link by hand holds an early reminder before it's confirmed" {
  tab = open_overdue([ann()])
  receive(tab, "Harbor Bank", "7")
  tab.click("Overdue")
  expect coming(tab) == "Ann Lee | $300 | Mar 10, in 9 days"
  tab.click("Queue")
  tab.type("Find another promise or match", "ann")
  tab.click(css("[role=option] span", text: "Ann Lee’s promise"))
  tab.click("Overdue")
  expect coming(tab) == "" and text_of(tab, "#on-hold h3") == "Ann Lee"
}

test "an open letter follows what another tab does to its installment" {
  writer = open_overdue([ann()])
  writer.click("Write a reminder to Ann Lee, coming due")
  clerk = open_tab("/?screen=pledges")
  clerk.click("Actions for Ann Lee’s pledge")
  clerk.click("Edit")
  clerk.type("First due", "2027-03-12")
  clerk.click("Save")
  wait(1s)
  expect writer.value("Letter").contains("that $300 is due on Mar 12, 2027.")
  receive(clerk, "Ann Lee", "120")
  wait(1s)
  expect writer.count(css("dialog")) == 0 and coming(writer) == ""
}

test "a long name and a large sum fit a phone, and each wider layout" {
  set_time_limit(120s)
  tab = open_overdue([
    terms("The Featherstonehaugh-Cholmondeley Foundation", 9_999_999.99, "2027-03-31", 4),
  ])
  tab.click(css("#coming-due footer button"))
  tab.click("Mark as reminded")
  for width in [360, 860, 1280] {
    tab.resize(width, 800)
    expect not tab.overflows_horizontally(css("html"))
    expect not tab.overflows_horizontally(css("#coming-due .sheet"))
  }
}

test "one check for what's due on two promises pays each, and leaves nothing to remind her of" {
  kept = book_of([
    terms("Ann Lee", 1200, "2026-12-01", 12, :monthly),
    terms("Ann Lee", 500, "2027-01-05"),
  ])
  tab = arrives(kept, check_from("Ann Lee", 800, "2027-02-03"))
  expect tab.value("Amount for Ann Lee’s $1,200 promise") == "300"
  expect tab.value("Amount for Ann Lee’s $500 promise") == "500"
  confirm(tab)
  tab.click("Overdue")
  expect cards(tab, "to-remind") == "" and coming(tab) == "Ann Lee | $100 | Mar 1, today"
}

test "a bank's check for what's coming due on two promises holds both, though it's 27 days early" {
  set_time_limit(120s)
  (second, amount, marked, held) = each(
    (terms("Ann Lee", 500, "2027-03-28"), "800", "Unsure", "Ann Lee | Ann Lee"),
    (terms("Ann Lee", 500, "2027-03-28"), "799", "Clear", ""),
    (terms("Ann Lee", 50, "2027-01-01"), "350", "Unsure", "Ann Lee | Ann Lee"),
  )

  tab = open_overdue([terms("Ann Lee", 1200, "2027-03-28", 4), second])
  receive(tab, "Harbor Bank", amount)
  expect advice(tab) == "New gift | {marked}"
  tab.click("Overdue")
  expect text_of(tab, "#on-hold h3") == held
}

test "a check for what's due within 30 days is likely hers, and pays ahead" {
  kept = book_of([terms("Ann Lee", 1200, "2027-01-28", 12, :monthly)])
  tab = arrives(kept, check_from("Ann Lee", 200, "2027-01-30"))
  expect tab.texts(css(".clues li")).has("Exactly what was due within 30 days")
  expect text_of(tab, ".advice span")
    == "Likely | The amount fits, though some of it wasn’t due yet."
  confirm(tab)
  tab.click("Overdue")
  expect cards(tab, "to-remind") == "" and coming(tab) == "Ann Lee | $100 | Mar 28, in 27 days"
}
