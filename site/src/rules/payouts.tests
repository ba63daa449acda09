// The reminders that a payout holds.
import ./helpers { check_from, day, match_from, paying, terms, tie }
import ./ledger { Ledger }
import ./receipt { PledgeId, Receipt, ReceiptId, Verdict }
import ./reminders
import ./ties { Tie }

const donors: List<Text> = ["Ann Lee", "Bo Park", "Cy Wu", "Di Fox", "Acme"]

// Each donor is overdue, and the items have no fees.
fn itemized(payer: Str, items: [Receipt]) -> (Ledger, ReceiptId) {
  var ledger = Ledger()
  for donor in donors { ledger.add_pledge(terms(donor, 1000)) }
  id = ledger.add_receipt(check_from(payer, items.sum(it => it.amount)))
  ledger.itemize(id, items, 0)
  (ledger, id)
}

fn held(ledger: Ledger, known: [Tie] = []) -> List<Text> {
  reminders.lists(ledger, known, day("2027-01-01")).overdue.on_hold
    .map(it => it.pledge.terms.donor.text)
}

test "a payout's payer is no clue to its items" {
  (ledger, _) = itemized("Ann Lee", [check_from("Bo Park", 5)])
  expect held(ledger) == ["Bo Park"]
}

test "put back together, it holds those whom its items came from, matched or were linked to" {
  var (ledger, id) =
    itemized("Harbor", [check_from("Gus Pike", 5), match_from("Acme", 6, "A. Lee")])
  gus = ledger.entries.keys()[0]
  ledger.decide(gus, paying([(PledgeId(2), 5)]))
  ledger.reopen(gus)
  ledger.put_back(id)
  expect held(ledger) == ["Ann Lee", "Bo Park", "Acme"]
  expect held(ledger, [tie("Gus Pike", :spouse, "Di Fox")])
    == ["Ann Lee", "Bo Park", "Di Fox", "Acme"]

  ledger.revise_receipt(id, check_from("Harbor Trust", 12))
  expect held(ledger) == ["Ann Lee", "Bo Park", "Acme"]
  ledger.decide(id, Verdict {})
  expect held(ledger).is_empty()
}

test "itemized again, it holds only those in its new items, and those it was linked to itself" {
  var (ledger, id) = itemized("Harbor", [check_from("Ann Lee", 5)])
  ledger.put_back(id)
  ledger.decide(id, paying([(PledgeId(4), 5)]))
  ledger.reopen(id)
  expect held(ledger) == ["Ann Lee", "Di Fox"]
  ledger.itemize(id, [check_from("Cy Wu", 5)], 0)
  expect held(ledger) == ["Cy Wu"]
  ledger.put_back(id)
  expect held(ledger) == ["Cy Wu", "Di Fox"]
}

// The items are given their verdicts, and then another receipt comes.
fn held_by_next(payer: Str, items: [Receipt], next: Str, known: [Tie] = []) -> List<Text> {
  var (ledger, _) = itemized(payer, items)
  for id in ledger.entries.keys() { ledger.decide(id, Verdict {}) }
  ledger.add_receipt(check_from(next, 7))
  held(ledger, known)
}

test "a payer who has passed on someone else's money holds every reminder, under any of their names" {
  items = [
    check_from("Harbor Giving", 5),
    each(check_from("Gus Pike", 5), match_from("Heron", 5, "Gus Pike")),
  ]
  known = [tie("HG Payouts", :other_name, "Harbor Giving")]
  for next in ["Harbor Giving", "HARBORGIVING INC", "HG Payouts"] {
    expect held_by_next("Harbor Giving", items, next, known) == donors
  }

  expect held_by_next("Harbor Giving", items, "Harbor Bank", known).is_empty()
}

test "a payout of the payer's own money says nothing of their next receipt" {
  known = [tie("Nan Moss", :other_name, "Eve Hart"), tie("Tom Reyes", :spouse, "Eve Hart")]
  own = [check_from("E. Hart", 5), check_from("Nan Moss", 5), match_from("Eve Hart", 5, "Gus Pike")]
  expect held_by_next("Eve Hart", own, "Eve Hart", known).is_empty()
  expect held_by_next("Eve Hart", own + [check_from("Tom Reyes", 5)], "Eve Hart", known) == donors
}

test "an item isn't taken for the next payout, and one that's put back says no more of its payer" {
  var (ledger, id) = itemized("Harbor", [check_from("Harbor", 5), check_from("Ann Lee", 5)])
  expect held(ledger) == ["Ann Lee"]
  ledger.add_receipt(check_from("Harbor", 7))
  expect held(ledger) == donors
  ledger.put_back(id)
  expect held(ledger) == ["Ann Lee"]
}

const references: List<Text> = ["", "88213", "#7", "2027-01-05", "x9Q2 0041", "ST4K"]

// Where a bank puts its reference, among the words of a name.
const layouts: List<Text> = ["< > *", "* < >", "< * >", "<->/*"]

fn with_reference(name: (Str, Str), reference: u8, layout: u8) -> Text {
  laid_out = layouts[layout % layouts.size].replace("<", name.0).replace(">", name.1)
  laid_out.replace("*", references[reference % references.size])
}

test "a reference has no say in whether a receipt is a service's next payout" (
  first: (u8, u8),
  next: (u8, u8),
) {
  known = [tie("HG Remit", :other_name, "Harbor Giving")]
  for (service, payer, is_next) in [
    (("Harbor Giving", "Payout"), ("HARBOR GIVING", "PAYOUT"), true),
    (("Harbor", "Giving"), ("Harbor", "Giving"), true),
    (("Harbor", "Giving"), ("HG", "Remit"), true),
    (("Giving", "Fund"), ("Giving", "Fund"), true),
    (("Harbor Giving", "Payout"), ("Harbor", "Bank"), false),
  ] {
    holds = held_by_next(
      with_reference(service, first.0, first.1),
      [check_from("Gus Pike", 5)],
      with_reference(payer, next.0, next.1),
      known,
    )

    expect holds == if is_next { donors } else { [] }
  }
}

test "a name that has a digit in every word is taken for any other that has, and no more" {
  gift = [check_from("Gus Pike", 5)]
  expect held_by_next("3M 88213", gift, "3M 90477") == donors
  expect held_by_next("3M 88213", gift, "Harbor Bank 90477").is_empty()
}
