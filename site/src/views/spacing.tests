// Names that a bank has split, joined or run on into other letters. Today is March 1, 2027.
import test_tabs
import ../rules/helpers { book_of, check_from, terms }
import ./steps { advice, arrives, confirm, figures, open_book, reminders, text_of, to_thank }

with test_tabs

test "a payer whose name is split or joined keeps their promise, and is thanked under its name" {
  donors = ["John O'Neil", "Mia De Luca", "J.P.K. Ltd"]
  var kept = book_of(donors.map(donor => terms(donor, 1000, "2027-01-01")))
  for payer in ["J O NEIL", "M DELUCA", "JPK LTD"] {
    kept.ledger.add_receipt(check_from(payer, 400, "2027-02-01"))
  }

  tab = open_book(kept)
  expect reminders(tab) == "listed: ; held: John O'Neil | Mia De Luca | J.P.K. Ltd"
  for donor in donors {
    expect text_of(tab, ".linked h3") == donor and advice(tab) == "Old promise | Likely"
    confirm(tab)
  }

  expect figures(tab) == ["$3,000", "$1,200", "$1,800"]
  expect to_thank(tab) == "J.P.K. Ltd | John O'Neil | Mia De Luca"
}

test "a surname that's split in a memo holds the reminder, and links nothing" {
  kept = book_of([terms("John O'Neil", 1000, "2027-01-01")])
  memo = each("O'NEIL PLEDGE", "O NEIL PLEDGE")
  tab = arrives(kept, check_from("Harbor Charitable", 400, "2027-02-01", memo))
  expect reminders(tab) == "listed: ; held: John O'Neil"
  expect text_of(tab, ".option h3") == "John O'Neil" and advice(tab) == "New gift | Unsure"
}

test "a name that runs on into other letters holds just its donor, and links nothing" {
  set_time_limit(120s)
  (payer, memo, held, listed) = each(
    ("李明先生", "", "李明", "Ann Lee"),
    ("Harbor Bank", "李明的捐款", "李明", "Ann Lee"),
    ("Harbor Bank", "ANN LEE2027", "Ann Lee", "李明"),
    ("Harbor Bank", "ANNLEEPLEDGE", "Ann Lee", "李明"),
  )

  kept = book_of([terms("李明", 1000, "2027-01-01"), terms("Ann Lee", 1000, "2027-01-01")])
  tab = arrives(kept, check_from(payer, 300, "2027-01-05", memo))
  expect reminders(tab) == "listed: {listed} | $1,000; held: {held}"
  expect advice(tab) == "New gift | Unsure"
  expect text_of(tab, ".option h3") == held
}
