import test_tabs { BrowserTab, css, open_tab, role, wait }
import ../rules/helpers { book_of, check_from, terms, tie }
import ./steps {
  advice, arrives, confirm, figures, import_rows, open_book, open_receipt, reminders, text_of,
}

with test_tabs

test "an installment moves from promised to received, and the total stays put" {
  tab = open_tab("/")
  expect text_of(tab, "#effect") == "Adds nothing. It was counted when it was promised."
  confirm(tab)
  expect figures(tab) == ["$86,900", "$49,850", "$37,050"]
  expect text_of(tab, ".slip h2") == "Dana Lindqvist"
  tab.reload()
  expect figures(tab) == ["$86,900", "$49,850", "$37,050"]
}

test "calling it new adds it to the total, and leaves the promise owing" {
  tab = open_tab("/")
  tab.click("Call it new")
  expect text_of(tab, ".stamp") == "New gift"
    and text_of(tab, "#effect") == "Adds $10,000 to the total."
  confirm(tab)
  expect figures(tab) == ["$96,900", "$49,850", "$47,050"]
}

test "the whole queue adds only its new money" {
  tab = open_tab("/")
  for _ in 0..7 { confirm(tab) }
  expect text_of(tab, ".all-clear p").starts_with("$87,900 is the honest total")
  expect text_of(tab, ".all-clear a") == "Thank 16 people | Write 3 reminders"
  expect tab.is_visible("Every receipt has a verdict")

  // The new money is Dana's extra 250, Northwind's match of 600, and June's 150.
  expect figures(tab) == ["$87,900", "$55,900", "$32,000"]
  expect text_of(tab, ".legend b") == "$12,350 | $600 | $42,950 | $32,000"
}

test "a split that doesn't add up can't be confirmed" {
  tab = open_tab("/")
  tab.click("Split with Keller Hardware’s promise")
  keller = "Amount for Keller Hardware’s $10,000 promise"
  expect tab.is_focused(keller) and tab.is_disabled("Confirm")
  tab.type(keller, "3,000")
  expect text_of(tab, "#effect") == "The parts come to $3,000 more than was received."
  tab.press_in(keller, "enter")
  expect text_of(tab, ".slip h2") == "The Bluebird Foundation"

  tab.type("Amount for Eleanor Whitfield’s $40,000 promise", "6500.50")
  expect text_of(tab, "#new-gift") == "$499.50"
  expect text_of(tab, "#effect")
    == "Adds $499.50 to the total. The other $9,500.50 was counted when it was promised."
  confirm(tab)
  expect figures(tab) == ["$87,399.50", "$49,850", "$37,549.50"]
}

test "a promise can't be paid more than it owes" {
  tab = open_tab("/")
  open_receipt(tab, "Las Palomas Trust")
  tab.click("Unlink Tomás Herrera’s $3,000 promise")
  tab.type("Amount for Sofia Herrera’s $1,600 promise", "1700")
  expect text_of(tab, "#effect") == "Sofia Herrera owes only $1,600 on that promise."
  expect tab.is_disabled("Confirm")
}

test "the schedule shows where the receipt would go" {
  tab = open_tab("/")
  tab.type("Amount for Eleanor Whitfield’s $40,000 promise", "2500")
  cell = ".linked .timeline li:nth-child(3)"
  expect tab.attribute(css("{cell} .arriving"), "style") == "width: 25%;"
  expect tab.attribute(css("{cell} .cell"), "aria-label") == "$10,000 due Feb 17: $10,000 to come"
  expect tab.attribute(css("{cell} .paid"), "style") == "width: 0%;"
  expect tab.attribute(css(".linked .timeline li:nth-child(2) .paid"), "style") == "width: 100%;"
  expect tab.count(css(".linked .late")) == 1
}

test "a half-made verdict waits while another receipt is looked at" {
  tab = open_tab("/")
  tab.click("Link to Keller Hardware’s promise")
  open_receipt(tab, "June Park")
  expect text_of(tab, ".stamp") == "New gift"
  open_receipt(tab, "The Bluebird Foundation")
  expect text_of(tab, ".linked h3") == "Keller Hardware"
  tab.click("Go back to the suggestion")
  expect text_of(tab, ".linked h3") == "Eleanor Whitfield"
}

test "a double click gives one verdict" {
  tab = open_tab("/")
  tab.click("Confirm")
  wait(150ms)
  tab.click("Confirm")
  wait(1s)
  expect tab.count(css(".tray li")) == 6
}

test "Undo brings the receipt back to the desk, and Redo settles it again" {
  tab = open_tab("/")
  confirm(tab)
  open_receipt(tab, "June Park")
  confirm(tab)
  expect text_of(tab, ".slip h2") == "Leo Castellano"
  tab.click("Undo")
  expect text_of(tab, ".slip h2") == "June Park" and figures(tab)[0] == "$86,900"
  tab.click("Redo")
  expect figures(tab)[0] == "$87,050"
}

test "two tabs share one book, and neither can undo the other's work" {
  (first, second) = (open_tab("/"), open_tab("/"))
  confirm(first)
  open_receipt(second, "June Park")
  confirm(second)
  expect figures(first) == ["$87,050", "$50,000", "$37,050"]
  expect first.is_disabled("Undo the last change") and not first.is_visible("Undo")
}

test "a tab that hasn't heard of a verdict can't give it again" {
  tab = open_tab("/", browser: "desk")
  other = open_tab("/", browser: "laptop")
  confirm(other)
  tab.store(:unsent, "appeal", other.stored(:unsent, "appeal"), is_heard: false)
  confirm(tab)
  expect tab.is_visible("That receipt already has a verdict.")
  tab.reload()
  expect figures(tab) == ["$86,900", "$49,850", "$37,050"]
}

test "a tab that hasn't heard of a correction doesn't count the receipt unseen" {
  tab = open_tab("/", browser: "desk")
  other = open_tab("/", browser: "laptop")
  other.click("Edit or remove this receipt")
  other.click("Edit")
  other.type(role(:field, "Amount"), "20,000")
  other.click("Save")
  tab.store(:unsent, "appeal", other.stored(:unsent, "appeal"), is_heard: false)
  confirm(tab)
  expect figures(tab)[0] == "$86,900" and text_of(tab, ".slip .amount") == "$20,000"
}

test "“plus” or “additional” doesn't turn a payment on a pledge into a new gift" {
  rest = each("Pledge payment,Business Checking Plus", "Additional payment on my pledge,")
  tab = open_book(book_of([terms("Ann Lee", 1200, "2027-03-01", 4)]))
  import_rows(
    tab,
    "Payer,Amount,Date,Memo,Account\nAnn Lee,250,2027-01-05,{rest}",
    "Import 1 receipt",
  )
  confirm(tab)
  expect figures(tab) == ["$1,200", "$250", "$950"]
}

test "“a little extra” is split off as new, and marked Unsure" {
  tab = open_tab("/")
  open_receipt(tab, "Dana Lindqvist")
  expect advice(tab) == "Split | Unsure"
  expect tab.value("Amount for Marcus Okafor’s $6,000 promise") == "500"
  expect text_of(tab, "#new-gift") == "$250"
}

fn from_her_employer(memo: Str) -> BrowserTab {
  var kept = book_of([terms("Ann Lee", 1200, "2027-01-01", 12, :monthly)])
  kept.add_tie(tie("Northwind Labs", :employer, "Ann Lee"))
  arrives(kept, check_from("Northwind Labs", 100, "2027-01-05", memo))
}

test "an employer's money pays her promise if its memo says that it's from her pay" {
  set_time_limit(120s)
  tab = from_her_employer(each("Salary", "Deduction"))
  expect reminders(tab) == "listed: ; held: Ann Lee"
  expect advice(tab) == "Old promise | Likely" and text_of(tab, ".linked h3") == "Ann Lee"
  confirm(tab)
  expect figures(tab) == ["$1,200", "$100", "$1,100"]
}

test "with no memo, her employer's money holds her reminder, and links nothing" {
  tab = from_her_employer("")
  expect reminders(tab) == "listed: ; held: Ann Lee"
  expect advice(tab) == "New gift | Unsure"
}

test "a tribute holds the donor whom it names, but isn't taken for her money" {
  set_time_limit(120s)
  (memo, expected) = each(
    ("In memory of Ann Lee", "New gift | Unsure"),
    ("In memoriam Ann Lee", "New gift | Unsure"),
    ("In honour of Ann Lee", "New gift | Unsure"),
    ("For Ann Lee", "Old promise | Likely"),
  )

  kept = book_of([terms("Ann Lee", 1000, "2027-01-01")])
  tab = arrives(kept, check_from("Gus Pike", 40, "2027-01-05", memo))
  expect reminders(tab) == "listed: ; held: Ann Lee"
  expect advice(tab) == expected and text_of(tab, ".option h3") == "Ann Lee"
}
