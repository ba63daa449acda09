// Money that comes through someone who isn't tied to its donor. Today is March 1, 2027.
import test_tabs { css }
import ../rules/book { Book }
import ../rules/helpers { book_of, check_from, paying, terms, tie, to_match }
import ../rules/money { Amount, Money }
import ../rules/pledge
import ../rules/receipt { Receipt }
import ./steps { arrives, confirm, figures, reminders, text_of }

with test_tabs

fn passed_on(amount: Amount, memo: Str = "", payer: Str = "Harbor Charitable") -> Receipt {
  check_from(payer, amount, "2027-02-01", memo)
}

fn promised_match() -> Book {
  var made = book_of([to_match("Northwind Labs", 500, "Ann Lee", "2027-01-15")])
  ann = made.ledger.add_pledge(terms("Ann Lee", 500, "2027-01-01"))
  paid = made.ledger.add_receipt(check_from("Ann Lee", 500, "2027-01-01"))
  made.ledger.decide(paid, paying([(ann, 500)]))
  made
}

test "a promised match that a giving service sends is counted once" {
  tab = arrives(promised_match(), passed_on(500, "Northwind Labs match for Ann Lee"))
  expect text_of(tab, ".linked h3") == "Northwind Labs"
  expect text_of(tab, "#effect") == "Adds nothing. It was counted when it was promised."
  confirm(tab)
  expect figures(tab) == ["$1,000", "$1,000", "$0"]
  expect reminders(tab) == "listed: ; held: "
}

test "a match that falls short holds the employer's reminder, and pays part of its promise" {
  tab = arrives(promised_match(), passed_on(485, "Match for Ann Lee"))
  expect reminders(tab) == "listed: ; held: Northwind Labs"
  expect text_of(tab, ".linked h3") == "Northwind Labs"
  expect text_of(tab, ".clues li")
    == "The memo calls it a match for Ann Lee | Arrived 17 days after it was due"
  confirm(tab)
  expect figures(tab) == ["$1,000", "$985", "$15"]
  expect reminders(tab) == "listed: Northwind Labs | $15; held: "
}

test "only what's beyond a promised match is new" {
  tab = arrives(promised_match(), passed_on(600, "Match for Ann Lee"))
  expect reminders(tab) == "listed: ; held: Northwind Labs"
  expect text_of(tab, "#new-gift") == "$100"
  confirm(tab)
  expect figures(tab) == ["$1,100", "$1,100", "$0"]
}

test "another employer's match is new, though it holds the reminder while it waits" {
  (amount, raised, received) = each((500, "$1,500", "$1,000"), (485, "$1,485", "$985"))
  var kept = promised_match()
  kept.add_tie(tie("Heron Works", :employer, "Ann Lee"))
  tab = arrives(
    kept,
    passed_on(Money.units(amount * 100), "Match for Ann Lee", payer: "Heron Works"),
  )
  expect reminders(tab) == "listed: ; held: Northwind Labs"
  expect text_of(tab, ".linked h3") == "A match for Ann Lee"
  confirm(tab)
  expect figures(tab) == [raised, received, "$500"]
  expect reminders(tab) == "listed: Northwind Labs | $500; held: "
}

fn one_promise() -> Book { book_of([terms("Ann Lee", 1000, "2027-01-01")]) }

test "a memo names the donor in the possessive" {
  tab = arrives(one_promise(), passed_on(400, each("Ann Lee's pledge", "ANN LEE’S PLEDGE")))
  expect reminders(tab) == "listed: ; held: Ann Lee"
  confirm(tab)
  expect figures(tab) == ["$1,000", "$400", "$600"]
  expect reminders(tab) == "listed: Ann Lee | $600; held: "
}

test "a thin clue in the possessive holds her reminder, and links nothing" {
  (payer, amount, memo) = each(
    ("Harbor Charitable", 400, "Mrs Lee's pledge"),
    ("Lee's Bakery", 400, ""),
    ("Gus Pike", 40, "In honor of Ann Lee's birthday"),
  )

  tab = arrives(one_promise(), passed_on(Money.units(amount * 100), memo, payer: payer))
  expect text_of(tab, ".option h3") == "Ann Lee"
  expect text_of(tab, ".stamp, .advice .badge") == "New gift | Unsure"
  expect reminders(tab) == "listed: ; held: Ann Lee"
}

fn two_promises() -> Book {
  book_of([
    terms("Ann Lee", 1200, "2027-01-01", installments: 4),
    terms("Ann Lee", 500, "2027-01-05"),
  ])
}

test "one check for two promises holds both reminders, and links nothing" {
  (amount, clue) = each(
    (800, "Exactly what had fallen due on 2 of their promises together"),
    (1700, "Exactly what’s still owed on their 2 promises together"),
  )

  tab = arrives(two_promises(), passed_on(Money.units(amount * 100)))
  expect text_of(tab, ".option h3, .clues li") == "Ann Lee | {clue} | Ann Lee | {clue}"
  expect text_of(tab, ".stamp, .advice .badge") == "New gift | Unsure"
  expect reminders(tab) == "listed: ; held: Ann Lee | Ann Lee"
}

test "a check that's a dollar short of both promises holds nothing" {
  tab = arrives(two_promises(), passed_on(799))
  expect text_of(tab, ".option h3") == ""
  expect text_of(tab, ".stamp, .advice .badge") == "New gift | Clear"
  expect reminders(tab) == "listed: Ann Lee | $500 | Ann Lee | $300; held: "
}

test "a sum of many promises is shown whole" {
  tab = arrives(book_of(List.filled(5, terms("Ann Lee", 100, "2027-01-01"))), passed_on(500))
  expect tab.count(css(".option")) == 5
}
