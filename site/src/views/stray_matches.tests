// Matches that may or may not be the one that Northwind Labs promised for Robert Hale.
import test_tabs { BrowserTab }
import ../rules/helpers { check_from, name, terms, tie }
import ../rules/pledge { Terms }
import ../rules/receipt { Receipt }
import ./steps { advice, book_of, confirm, itemize, open_book, to_thank }

with test_tabs

fn arrives(arrived: Receipt) -> BrowserTab {
  var kept =
    book_of([Terms { ..terms("Northwind Labs", 500, "2027-01-01"), matching: name("Robert Hale") }])

  kept.add_tie(tie("Di Fox", :spouse, "Robert Hale"))
  kept.ledger.add_receipt(arrived)
  open_book(kept)
}

test "a report's new match is Unsure if it may be the promised one" {
  set_time_limit(120s)
  (employee, marked) = each(("Bob Hale", "Unsure"), ("Di Fox", "Unsure"), ("Cy Wu", "Likely"))
  tab = arrives(check_from("Harbor Giving", 500, "2027-01-05"))
  itemize(tab, "Donor,Employer,Amount,Match\n{employee},Northwind Labs,,500", "Queue 1 item")
  expect advice(tab) == "Employer match | {marked}"
}

test "a payment on the promised match is Unsure if its memo says that it's for someone else" {
  (employee, marked) = each(("Cy Wu", "Unsure"), ("Robert Hale", "Likely"))
  tab = arrives(check_from("Northwind Labs", 50, "2027-01-05", "Match for {employee}"))
  expect advice(tab) == "Old promise | {marked}"
}

test "a match for Anonymous thanks only the employer" {
  tab = arrives(check_from("Harbor Giving", 80, "2027-01-05"))
  itemize(tab, "Donor,Employer,Amount,Match\nAnonymous,Northwind Labs,40,40", "Queue 2 items")
  for _ in 0..2 { confirm(tab) }
  expect to_thank(tab) == "Northwind Labs"
}
