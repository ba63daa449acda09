// People whose names differ only in a suffix or a middle initial. Today is March 1, 2027.
import test_tabs
import ../rules/book { Book }
import ../rules/helpers { book_of, check_from, terms }
import ../rules/money { Amount }
import ./steps { advice, arrives, confirm, figures, reminders, text_of, to_thank }

with test_tabs

fn father_and_son(sons_promise: Amount) -> Book {
  book_of([
    terms("John Roy Sr", 1000, "2027-01-01"),
    terms("John Roy Jr", sons_promise, "2027-01-01"),
  ])
}

test "a son's money pays his own promise, and not his father's" {
  tab = arrives(father_and_son(300), check_from("John Roy Jr", 500, "2027-02-01"))
  expect reminders(tab) == "listed: ; held: John Roy Sr | John Roy Jr"
  expect text_of(tab, ".linked h3") == "John Roy Jr" and text_of(tab, "#new-gift") == "$200"
  confirm(tab)
  expect figures(tab) == ["$1,500", "$500", "$1,000"]
  expect to_thank(tab) == "John Roy Jr"
  expect reminders(tab) == "listed: John Roy Sr | $1,000; held: "
}

test "another middle initial is another person, and a name with none may be either" {
  (payer, expected) =
    each(("John B. Smith", "New gift | Unsure"), ("John Smith", "Old promise | Likely"))
  kept = book_of([terms("John A. Smith", 1000, "2027-01-01")])
  tab = arrives(kept, check_from(payer, 400, "2027-02-01"))
  expect reminders(tab) == "listed: ; held: John A. Smith"
  expect text_of(tab, ".option h3") == "John A. Smith" and advice(tab) == expected
}

test "a name that fits both father and son holds both reminders, and is marked Unsure" {
  tab = arrives(father_and_son(1000), check_from("John Roy", each(Amount(1000), 400), "2027-02-01"))
  expect reminders(tab) == "listed: ; held: John Roy Sr | John Roy Jr"
  expect text_of(tab, ".option h3") == "John Roy Sr | John Roy Jr"
  expect text_of(tab, ".advice .badge") == "Unsure"
}

test "a memo that leaves out his suffix holds his reminder, and is likely his" {
  donor = each("John Roy Jr", "John Roy II", "John Roy III", "John Roy IV")
  kept = book_of([terms(donor, 1000, "2027-01-01")])
  tab = arrives(kept, check_from("Harbor Charitable", 400, "2027-02-01", "John Roy pledge"))
  expect reminders(tab) == "listed: ; held: {donor}"
  expect advice(tab) == "Old promise | Likely"
  confirm(tab)
  expect figures(tab) == ["$1,000", "$400", "$600"]
}
