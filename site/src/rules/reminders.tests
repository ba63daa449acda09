import ./helpers { book_of, check_from, day, terms, tie, to_match }
import ./officer { held_by, is_held }
import ./receipt { Receipt }

fn known_ties() -> List<Tie> {
  [
    tie("Tom Reyes", :spouse, "Ann Whitfield"),
    tie("Bluebird Foundation", :foundation, "Tom Reyes"),
    tie("Northwind Labs", :employer, "Dr. Ann Whitfield"),
    tie("Nan Moss", :other_name, "Ann Whitfield"),
    tie("Heron Works", :business, "Nan Moss"),
    tie("Ann Whitfield", :relative, "Gus Pike"),
  ]
}

// By May, Ann is two installments of 250 behind. Her second pledge isn't due for years.
fn ledger_with(waiting: Receipt) -> (Ledger, ReceiptId) {
  var ledger = Ledger()
  ledger.add_pledge(terms("Ann Whitfield", 1000, installments: 4))
  ledger.add_pledge(terms("A. Whitfield", 777, "2030-01-01"))
  id = ledger.add_receipt(waiting)
  (ledger, id)
}

fn in_may(ledger: Ledger) -> Lists { lists(ledger, known_ties(), day("2026-05-01")) }

// Her first installment is still two weeks off.
fn at_new_year(ledger: Ledger) -> Lists { lists(ledger, known_ties(), day("2026-01-01")) }

test "a receipt that might be hers holds her reminder, early or late, until it has a verdict" {
  waiting = each(
    check_from("ANN WHITFIELD", 7),
    check_from("Ann Whitfeild", 7),
    check_from("Whitfield Family Trust", 7),
    check_from("Ann Marsh", 7),
    check_from("Mr. Tom Reyes", 7),
    check_from("Reyes Family Trust", 7),
    check_from("Bluebird Foundation", 7),
    check_from("Northwind Labs Inc.", 7),
    check_from("Gus Pike", 7),
    check_from("Anonymous", 7),
    check_from("Harbor Bank", 7, memo: "for the Whitfield pledge"),
    check_from("Harbor Bank", 7, memo: "advised by Tom Reyes"),
    check_from("Harbor Bank", 250),
    check_from("Harbor Bank", 500, "2026-04-20"),
    check_from("Harbor Bank", 500, "2026-07-10"),
    check_from("Harbor Bank", 1000),
    check_from("Heron Works", 7),
    check_from("Harbor Bank", 777),
    check_from("Ann Whitfield", 7, "2999-01-01"),
  )

  var (ledger, id) = ledger_with(waiting)
  expect in_may(ledger).overdue.to_remind.is_empty()
  expect in_may(ledger).overdue.on_hold.map(it => it.held_by) == [[id]]
  expect at_new_year(ledger).coming_due.to_remind.is_empty()
  expect at_new_year(ledger).coming_due.on_hold.map(it => it.held_by) == [[id]]
  ledger.decide(id, receipt.Verdict {})
  expect in_may(ledger).overdue.to_remind.map(it => it.amount) == [500]
  expect in_may(ledger).overdue.on_hold.is_empty()
  expect at_new_year(ledger).coming_due.to_remind.map(it => it.amount) == [250]
  expect at_new_year(ledger).coming_due.on_hold.is_empty()
}

test "a stranger's receipt for some other amount holds nothing" {
  (ledger, _) = ledger_with(check_from("Harbor Bank", 251, memo: "for the library"))
  expect in_may(ledger).overdue.to_remind.map(it => it.amount) == [500]
  expect at_new_year(ledger).coming_due.to_remind.map(it => it.amount) == [250]
}

test "the largest debt comes first, and one that's written off isn't listed" {
  var ledger = Ledger()
  nobody = Parted { to_remind: [], on_hold: [] }
  expect in_may(ledger) == Lists { overdue: nobody, coming_due: nobody }
  ledger.add_pledge(terms("Bo Park", 10))
  ledger.add_pledge(terms("Cy Wu", 30))
  ledger.write_off(ledger.add_pledge(terms("Di Fox", 50)))
  expect in_may(ledger).overdue.to_remind.map(it => it.pledge.terms.donor.text)
    == ["Cy Wu", "Bo Park"]
}

test "what's coming due goes by date, and then by name whatever its capitals and accents" {
  var ledger = Ledger()
  ledger.add_pledge(terms("Ann Lee", 50, "2026-01-20"))
  ledger.add_pledge(terms("ZED YOUNG", 40))
  ledger.add_pledge(terms("Émile Roy", 10))
  ledger.add_pledge(terms("bo park", 20))
  ledger.add_pledge(terms("Walt Ito", 30, "2026-01-02"))
  ledger.add_pledge(terms("Gus Pike", 60, "2025-12-31", 2, :monthly))
  expect at_new_year(ledger).coming_due.to_remind.map(it => it.pledge.terms.donor.text)
    == ["Walt Ito", "bo park", "Émile Roy", "ZED YOUNG", "Ann Lee"]
  expect at_new_year(ledger).overdue.to_remind.map(it => it.pledge.terms.donor.text) == ["Gus Pike"]
}

test "a receipt that's shown beside one of her promises holds those under other forms of her name" {
  var ledger = Ledger()
  ledger.add_pledge(terms("Ann Lee", 300))
  ledger.add_pledge(terms("A. Lee", 500))
  id = ledger.add_receipt(check_from("Ann Marsh", 7))
  expect in_may(ledger).overdue.to_remind.map(it => it.pledge.terms.donor.text) == []
  expect in_may(ledger).overdue.on_hold.map(it => it.held_by) == [[id], [id]]
}

test "a memo that names the donor holds their reminder, whatever shape the name has" {
  (donor, memo) = each(
    ("Malcolm X", "for Malcolm X"),
    ("Troop 7", "Troop 7's pledge"),
    ("OKAFOR, GRACE A", "advised by Grace Okafor"),
    ("LEE A", "advised by Ann Lee"),
    ("J. R.", "from J.R."),
    ("The Giving Fund", "the Giving Fund's grant"),
    ("The Giving Fund", "grant from the Giving Fund"),
    ("The Fund", "the fundraiser"),
  )

  expect is_held(donor, "Harbor Bank", memo: memo, known_ties: known_ties())
}

test "a promised match is held for an employee whose name ends in an initial" {
  kept = book_of([to_match("Acme", 300, "OKAFOR, GRACE A")], known_ties())
  expect held_by(kept, check_from("Harbor Bank", 7, memo: "Match for Grace Okafor")) == [1]
}

test "a piece of such a name isn't the name" {
  (donor, memo) =
    each(("J. R.", "plan J"), ("The Giving Fund", "giving to the roof fund"), ("???", ""))

  expect not is_held(donor, "Harbor Bank", memo: memo, known_ties: known_ties())
}

test "a reopened receipt holds her reminder after it's corrected, and her pledge is entered afresh" {
  var ledger = Ledger()
  first = ledger.add_pledge(terms("Ann Lee", 300))
  ledger.add_pledge(terms("Bo Park", 500))
  id = ledger.add_receipt(check_from("Harbor Bank", 7))
  ledger.decide(id, helpers.paying([(first, 7)]))
  ledger.reopen(id)
  ledger.revise_receipt(id, check_from("Harbor Trust", 8))
  ledger.remove_pledge(first)
  ledger.add_pledge(terms("Dr. Ann Lee", 400))
  expect in_may(ledger).overdue.to_remind.map(it => it.pledge.terms.donor.text) == ["Bo Park"]
}

test "a receipt holds the reminder under a foundation's other name, or from its founder's spouse" {
  (donor, payer) = each(("Ann Whitfield", "BBF Grants"), ("Bluebird Foundation", "Tom Reyes"))
  related = [
    tie("Bluebird Foundation", :foundation, "Ann Whitfield"),
    tie("BBF Grants", :other_name, "Bluebird Foundation"),
    tie("Tom Reyes", :spouse, "Ann Whitfield"),
  ]

  var ledger = Ledger()
  ledger.add_pledge(terms(donor, 300))
  ledger.add_receipt(check_from(payer, 7))
  expect lists(ledger, related, day("2026-05-01")).overdue.to_remind.is_empty()
}
