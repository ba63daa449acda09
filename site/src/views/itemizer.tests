// Payouts, from their reports to the thanks. Today is March 1, 2027.
import test_tabs { BrowserTab, css, role, wait }
import ../rules/helpers { book_of, check_from, terms, to_match }
import ../rules/receipt { ReceiptId, Verdict }
import ./steps {
  add_receipt, advice, arrives, confirm, import_rows, itemize, open_book, open_receipt, reminders,
  restore, text_of, to_thank,
}

with test_tabs

const statement = "Date,Payer,Amount\n2027-02-01,Harbor Giving,1261"

const harbor_report = """
  Donor,Employer,Amount,Match,Fee
  Ann Lee,Northwind Labs,500,500,30
  Bo Park,,200,,6
  Cy Wu,Northwind Labs,50,50,3
  """

fn before_itemizing() -> BrowserTab {
  tab = open_book(book_of([
    terms("Ann Lee", 500, "2027-01-01"),
    to_match("Northwind Labs", 500, "Ann Lee", "2027-01-01"),
    terms("Bo Park", 1200, "2027-01-01", installments: 12, cadence: :monthly),
  ]))

  import_rows(tab, statement, "Import 1 receipt")
  tab
}

fn itemized() -> BrowserTab {
  tab = before_itemizing()
  itemize(tab, harbor_report, "Queue 5 items")
  tab
}

fn confirmed() -> BrowserTab {
  tab = itemized()
  for _ in 0..5 { confirm(tab) }
  tab
}

// The three figures, the fees, and what's in the queue.
fn standing(tab: BrowserTab) -> Text {
  text_of(tab, ".equation dd, #fees, #count-queue, #uncounted")
}

const whole = "1 | $2,200 | $0 | $2,200 | $1,261, not counted yet"
const all_waiting = "5 | $2,200 | $0 | $2,200 | $39 | $1,300, not counted yet"
const all_confirmed = "$2,300 | $1,300 | $1,000 | $39"

test "a payout's items wait in its place, and hold their donors' reminders" {
  set_time_limit(120s)
  tab = before_itemizing()
  tab.click("Itemize")
  tab.type("Rows", harbor_report)
  expect text_of(tab, "#balance dd, #outcome")
    == "$750 | $550 | $39 | $1,261 | It balances to the cent."
  expect tab.count(css("#doubts")) == 0
  tab.click("Queue 5 items")
  expect standing(tab) == all_waiting
  expect text_of(tab, ".payer") == "Ann Lee | Northwind Labs | Bo Park | Cy Wu | Northwind Labs"
  expect text_of(tab, "#payout") == "Part of the payout of $1,261 from Harbor Giving, Feb 1"
  expect not tab.is_visible("Itemize")

  tab.click("Undo")
  expect standing(tab) == whole
  tab.click("Redo")
  tab.reload()
  expect standing(tab) == all_waiting
  expect reminders(tab) == "listed: ; held: Ann Lee | Northwind Labs | Bo Park"
}

test "confirmed as suggested, they count once, and that outlasts an import, a reload and a backup" {
  set_time_limit(120s)
  tab = itemized()
  side = each("first", "last")
  for _ in 0..5 {
    tab.click(css(".tray li:{side}-child button"))
    confirm(tab)
  }

  expect standing(tab) == all_confirmed
  expect text_of(tab, ".legend b") == "$50 | $50 | $1,200 | $1,000"
  expect to_thank(tab) == "Ann Lee | Bo Park | Cy Wu | Northwind Labs"
  expect reminders(tab) == "listed: ; held: "

  tab.click("Import")
  tab.type("Rows", statement)
  expect text_of(tab, "#repeats") == "Leaving out 1 receipt that you have already."
  expect tab.is_disabled("Import 0 receipts")
  tab.reload()
  expect standing(tab) == all_confirmed

  tab.click("This appeal")
  tab.click("Download a backup")
  add_receipt(tab, "Zed Young", "5")
  restore(tab, tab.downloads()[0].text())
  expect standing(tab) == all_confirmed
}

test "a report that doesn't balance, or can't be read, is refused whole" {
  set_time_limit(120s)
  tab = before_itemizing()
  tab.click("Itemize")
  for (text, button, why) in [
    (harbor_report.replace(",6", ",5"), "Queue 5 items", "comes to $1 more than the payout."),
    (harbor_report.replace(",6", ",6.01"), "Queue 5 items", "comes to $0.01 less than the payout."),
    (
      harbor_report.replace("Wu,Northwind Labs", "Wu,"),
      "Queue 3 items",
      "Line 4: there’s a match, but no employer.",
    ),
    ("Donor,Amount", "Queue 0 items", "has no gifts or matches."),
  ] {
    tab.type("Rows", text)
    expect text_of(tab, "#outcome").ends_with(why) and tab.is_disabled(button)
  }

  tab.click("Cancel")
  expect standing(tab) == whole
}

test "fees may have a minus sign, or a row of their own, in a file that's dropped" {
  set_time_limit(120s)
  [a, b, c, last] = each(["-30", "-6", "-3", ""], ["", "", "", ",,,,39"])
  text = "\u{feff}Donor,Employer,Amount,Match,Fee\nAnn Lee,Northwind Labs,500,500,{a}\nBo Park,,200,,{b}\nCy Wu,Northwind Labs,50,50,{c}\n{last}"
  tab = before_itemizing()
  tab.add_file("report.csv", "text/csv", text.bytes)
  tab.click("Itemize")
  tab.drop_files(css(".drop-zone"), ["report.csv"])
  tab.click("Queue 5 items")
  expect standing(tab) == all_waiting
}

test "a card's fee leaves its donor owing nothing, and she's thanked for all of it" {
  set_time_limit(120s)
  kept = book_of([terms("Ann Lee", 1000, "2027-01-01")])
  tab = arrives(kept, check_from("Ann Lee", 970.70, "2027-02-01"))
  itemize(tab, "Donor,Amount,Fee\nAnn Lee,1000,29.30", "Queue 1 item")
  confirm(tab)
  expect standing(tab) == "$1,000 | $1,000 | $0 | $29.30"
  expect reminders(tab) == "listed: ; held: "
  add_receipt(tab, "Ann Lee", "20")
  expect advice(tab) == "New gift | Clear"
  tab.click("Thanks")
  tab.click("Write to Ann Lee")
  expect tab.value("Letter").contains("Thank you for the $1,000 that")
}

test "a match pays the promise to match her, and never the employer's own" {
  set_time_limit(120s)
  kept = book_of([
    terms("Northwind Labs", 5000, "2027-01-01"),
    to_match("Northwind Labs", 300, "Ann Lee", "2027-01-01"),
  ])
  tab = arrives(kept, check_from("Harbor Giving", 500, "2027-02-01"))
  itemize(
    tab,
    "First name,Last name,Company,Amount,Match\nAnn,Lee,Northwind Labs,,500",
    "Queue 1 item",
  )
  expect text_of(tab, "#count-queue, #employee span") == "1 | Ann Lee"
  expect tab.value("Amount for Northwind Labs’s $300 promise") == "300"
  expect tab.value("Amount for Match for Ann Lee") == "200"
  confirm(tab)
  expect standing(tab) == "$5,500 | $500 | $5,000"
}

test "an item is corrected, but for its amount, and isn't removed" {
  set_time_limit(120s)
  tab = itemized()
  tab.click(css(".tray li:last-child button"))
  tab.click("Edit or remove this receipt")
  expect not tab.is_visible("Remove")
  tab.click("Edit")
  expect tab.is_disabled(role(:field, "Amount"))
  tab.type(role(:field, "Match for"), "")
  tab.click("Save")
  expect text_of(tab, "dialog .danger") == "Say whose gift it matches."
  tab.type(role(:field, "Match for"), "Di Fox")
  tab.click("Save")
  expect text_of(tab, ".parts .title") == "Match for Di Fox" and standing(tab) == all_waiting
}

test "an item that's like another receipt gets a warning, and one that's like its neighbor doesn't" {
  set_time_limit(120s)
  var kept = book_of([])
  kept.ledger.add_receipt(check_from("Harbor Giving", 30, "2027-02-01"))
  tab = arrives(kept, check_from("WU, CY", 10, "2027-02-01"))
  tab.click("Itemize")
  tab.type("Rows", "Donor,Amount\nBo Park,10\nBo Park,10\nCy Wu,10")
  expect text_of(tab, "#doubts li") == "$10 from Cy Wu, Feb 1"
  tab.click("Queue 3 items")
  expect text_of(tab, ".slip h2, #twin") == "Bo Park"
  open_receipt(tab, "Cy Wu")
  expect text_of(tab, "#twin").ends_with("remove the other, or put this payout back together.")

  tab.click("Add a receipt")
  tab.type(role(:field, "Payer"), "Harbor Giving")
  tab.type(role(:field, "Amount"), "30")
  tab.type("Received on", "2027-02-01")
  tab.click("Save")
  expect text_of(tab, "#twin").ends_with("remove this one.")
}

test "a receipt that two tabs itemize is itemized once" {
  set_time_limit(120s)
  first = before_itemizing()
  second = test_tabs.open_tab("/")
  for tab in [first, second] {
    tab.click("Itemize")
    tab.type("Rows", harbor_report)
  }

  for tab in [first, second] { tab.click("Queue 5 items") }
  expect text_of(second, ".toast").contains("changed or removed since you opened it")
  second.click("Cancel")
  expect standing(first) == all_waiting and standing(second) == all_waiting
}

fn put_back_from_desk(tab: BrowserTab) {
  tab.click("Edit or remove this receipt")
  tab.click("Put the payout back together")
}

test "put back together, it's beside everyone who was in it, even by a link that wasn't confirmed" {
  set_time_limit(120s)
  donors = ["Ann Lee", "Bo Park", "Cy Wu", "Di Fox", "Ed Moss"]
  kept = book_of(donors.map(it => terms(it, 100, "2027-01-01")))
  tab = arrives(kept, check_from("Harbor Giving", 19, "2027-02-01"))
  itemize(tab, "Donor,Amount,Fee\nGus Pike,5,1\nAnn Lee,5\nBo Park,5\nCy Wu,5", "Queue 4 items")
  tab.type("Find another promise or match", "Di F")
  tab.click(css("[role=option]", showing: "Di Fox’s promise"))
  put_back_from_desk(tab)
  tab.reload()
  expect standing(tab) == "1 | $500 | $0 | $500 | $19, not counted yet"
  expect text_of(tab, ".option h3") == "Ann Lee | Bo Park | Cy Wu | Di Fox"
  expect tab.texts(css(".clues li"))[0]
    == "Ann Lee was in its items, before it was put back together"
  expect advice(tab) == "New gift | Unsure"
  expect reminders(tab) == "listed: Ed Moss | $100; held: Ann Lee | Bo Park | Cy Wu | Di Fox"
}

test "the service's next receipt holds every reminder until it's itemized" {
  set_time_limit(120s)
  tab = confirmed()
  tab.click("Pledges")
  import_rows(tab, "Donor,Amount,Due\nDi Fox,700,2027-01-01", "Import 1 pledge")
  expect reminders(tab) == "listed: Di Fox | $700; held: "
  add_receipt(tab, "Harbor Giving", "97")

  // Bo Park isn't late, but his March installment is due today.
  expect reminders(tab) == "listed: ; held: Di Fox | Bo Park"
  expect advice(tab) == "New gift | Unsure" and text_of(tab, ".advice").contains("Itemize this")
  itemize(tab, "Donor,Amount,Fee\nGus Pike,105,8", "Queue 1 item")
  expect reminders(tab) == "listed: Di Fox | $700; held: "
  expect text_of(tab, ".slip .amount") == "$105" and advice(tab) == "New gift | Clear"
}

test "it's marked Unsure even when no promise is open" {
  set_time_limit(120s)
  tab = arrives(book_of([]), check_from("Harbor Giving", 97, "2027-02-01"))
  itemize(tab, "Donor,Amount,Fee\nGus Pike,105,8", "Queue 1 item")
  add_receipt(tab, "Harbor Giving", "50")
  expect advice(tab) == "New gift | Unsure" and text_of(tab, ".advice").contains("Itemize this")
}

test "Receipts shows a payout with its items, and its download counts the money once" {
  set_time_limit(120s)
  tab = itemized()
  confirm(tab)
  tab.click("Receipts")
  expect text_of(tab, "#payouts header :is(h3, p, b), #payouts .badge")
    == "Harbor Giving | Feb 1 · 5 items | $1,261 | after $39 of fees | 4 still waiting"
  expect text_of(tab, "#payouts li b") == "$500 | $500 | $200 | $50 | $50"
  expect tab.count(css("#payouts .waiting")) == 4 and tab.count(css("tbody tr")) == 5
  expect steps.row_with(tab, "Bo Park")[1]
    .ends_with("Part of $1,261 from Harbor Giving, Feb 1, 2027")

  tab.click("Download")
  sheet = tab.downloads()[0].text()
  expect sheet.lines()[0].ends_with(",New money,Payout")
  expect sheet.lines()[1..].map(line => line.split(',').list()[2].replace(`"`, "")).sorted()
    == ["200.00", "50.00", "50.00", "500.00", "500.00"]
  tab.click("Import")
  tab.type("Rows", sheet)
  expect tab.is_disabled("Import 0 receipts") and text_of(tab, "#repeats").contains("5 receipts")
}

test "a payout is put back together only once its items are reopened, and that can be undone" {
  set_time_limit(120s)
  tab = confirmed()
  button = "Put back together $1,261 from Harbor Giving, Feb 1"
  for _ in 0..5 {
    tab.click("Receipts")
    tab.click(button)
    expect tab.texts(css(".toast[data-kind=error]")).last()?.contains("Reopen them first") == true
    at = tab.texts(css("tbody button")).find("Reopen") else panic("one has a verdict")
    tab.click(css("tbody tr:nth-child({at + 1}) button"))
    wait(1m)
  }

  tab.click("Receipts")
  tab.click(button)
  expect standing(tab) == whole and text_of(tab, ".slip h2") == "Harbor Giving"
  expect text_of(tab, "#count-overdue") == ""
  tab.click("Undo the last change")
  expect standing(tab) == all_waiting

  tab.click("Redo")
  tab.click("This appeal")
  tab.click("Download a backup")
  itemize(tab, harbor_report, "Queue 5 items")
  restore(tab, tab.downloads()[0].text())
  expect standing(tab) == whole
  expect reminders(tab) == "listed: ; held: Ann Lee | Northwind Labs | Bo Park"
}

test "many payouts are listed with the unfinished first, and then the latest" {
  set_time_limit(120s)
  var kept = book_of([])
  for day in 1..=7 {
    id = kept.ledger.add_receipt(check_from("Service {day}", 9, "2027-02-0{day}"))
    kept.ledger.itemize(id, [check_from("Ann Lee", 10)], 1)
    if day != 2 { kept.ledger.decide(ReceiptId(Int(id) + 1), Verdict {}) }
  }

  tab = open_book(kept)
  tab.click("Receipts")
  tab.click("Show 4 more")
  expect text_of(tab, "#payouts article h3").replace("Service ", "") == "2 | 7 | 6 | 5 | 4 | 3 | 1"
  expect text_of(tab, "#fees") == "$7"
}

test "a payout fits a phone, in its report, on the desk and under Receipts" {
  set_time_limit(120s)
  tab = before_itemizing()
  tab.resize(360, 800)
  expect not tab.overflows_horizontally(css("html"))
  tab.click("Itemize")
  tab.type("Rows", harbor_report.replace("Cy Wu", "Cy".repeat(30)))
  expect not tab.overflows_horizontally(css("dialog"))
  tab.click("Queue 5 items")
  for screen in ["queue", "receipts"] {
    tab.visit("/?screen={screen}")
    expect not tab.overflows_horizontally(css("html"))
  }
}

test "a service's next payout is known, though the bank has given it another reference" {
  set_time_limit(120s)
  (payer, marked, lists) = each(
    ("HARBOR GIVING PAYOUT 90477", "New gift | Unsure", "listed: ; held: Ann Lee"),
    ("HARBOR BANK 90477", "New gift | Clear", "listed: Ann Lee | $1,000; held: "),
  )

  kept = book_of([terms("Ann Lee", 1000, "2027-01-01")])
  tab = arrives(kept, check_from("HARBOR GIVING PAYOUT 88213", 97, "2027-02-01"))
  itemize(tab, "Donor,Amount,Fee\nCy Wu,100,3", "Queue 1 item")
  confirm(tab)
  add_receipt(tab, payer, "291")
  expect advice(tab) == marked
  expect text_of(tab, ".advice").contains("Itemize this") == marked.ends_with("Unsure")
  expect reminders(tab) == lists
}
