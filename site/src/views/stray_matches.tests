// Matches that may or may not be the one that Northwind Labs promised for Robert Hale.
import test_tabs
import ../rules/book { Book }
import ../rules/helpers { book_of, check_from, tie, to_match }
import ../rules/pledge
import ../rules/receipt
import ./steps { advice, arrives, confirm, itemize, to_thank }

with test_tabs

fn promised_match() -> Book {
  book_of(
    [to_match("Northwind Labs", 500, "Robert Hale", "2027-01-01")],
    [tie("Di Fox", :spouse, "Robert Hale")],
  )
}

test "a report's new match is Unsure if it may be the promised one" {
  set_time_limit(120s)
  (employee, marked) = each(("Bob Hale", "Unsure"), ("Di Fox", "Unsure"), ("Cy Wu", "Likely"))
  tab = arrives(promised_match(), check_from("Harbor Giving", 500, "2027-01-05"))
  itemize(tab, "Donor,Employer,Amount,Match\n{employee},Northwind Labs,,500", "Queue 1 item")
  expect advice(tab) == "Employer match | {marked}"
}

test "a payment on the promised match is Unsure if its memo says that it's for someone else" {
  (employee, marked) = each(("Cy Wu", "Unsure"), ("Robert Hale", "Likely"))
  tab = arrives(
    promised_match(),
    check_from("Northwind Labs", 50, "2027-01-05", "Match for {employee}"),
  )
  expect advice(tab) == "Old promise | {marked}"
}

test "a match for Anonymous thanks only the employer" {
  tab = arrives(promised_match(), check_from("Harbor Giving", 80, "2027-01-05"))
  itemize(tab, "Donor,Employer,Amount,Match\nAnonymous,Northwind Labs,40,40", "Queue 2 items")
  for _ in 0..2 { confirm(tab) }
  expect to_thank(tab) == "Northwind Labs"
}
