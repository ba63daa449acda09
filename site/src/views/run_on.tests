// A donor's name with no space beside it.
import test_tabs
import ../rules/helpers { book_of, check_from, terms }
import ./steps { advice, arrives, reminders, text_of }

with test_tabs

test "a name that runs on into other letters holds just its donor, and links nothing" {
  set_time_limit(120s)
  (payer, memo, held, listed) = each(
    ("李明先生", "", "李明", "Ann Lee"),
    ("Harbor Bank", "李明的捐款", "李明", "Ann Lee"),
    ("Harbor Bank", "ANN LEE2027", "Ann Lee", "李明"),
    ("Harbor Bank", "ANNLEEPLEDGE", "Ann Lee", "李明"),
  )

  kept = book_of([terms("李明", 1000, "2027-01-01"), terms("Ann Lee", 1000, "2027-01-01")])
  tab = arrives(kept, check_from(payer, 300, "2027-01-05", memo))
  expect reminders(tab) == "listed: {listed} | $1,000; held: {held}"
  expect advice(tab) == "New gift | Unsure"
  expect text_of(tab, ".option h3") == held
}
