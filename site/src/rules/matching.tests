// What's suggested for a match that a payout's report gives.
import ./candidates
import ./helpers { day, match_from, name, terms, tie }
import ./money { Amount }
import ./pledge { Terms }
import ./reminders
import ./suggestion { Suggestion }

fn to_match(employer: Str, amount: Amount, employee: Str, first_due: Str = "2026-01-15") -> Terms {
  Terms { ..terms(employer, amount, first_due), matching: name(employee) }
}

fn suggested(arrived: Receipt, promises: [Terms], known: [Tie]) -> Suggestion {
  var ledger = Ledger()
  for promise in promises { ledger.add_pledge(promise) }
  found =
    candidates.find(receipt.Entry { receipt: arrived }, candidates.open_pledges(ledger, known))
  suggestion.suggest(arrived, found, employees(arrived, ledger, known))
}

// Promises are numbered from 1.
fn advice(arrived: Receipt, promises: [Terms], known: [Tie] = []) -> Text {
  it = suggested(arrived, promises, known)
  payments = it.verdict.payments.map(part => "{part.amount} on {Int(part.pledge)}")
  matches = it.verdict.matches.map(part => "{part.amount} for {part.employee.text}")
  "{it.reason.confidence.label}: {(payments + matches).join(", ")}"
}

test "it pays the employer's promise to match that employee, and the rest is a new match" {
  promises = [terms("Acme", 500), to_match("Acme", 300, "Ann Lee"), terms("Ann Lee", 500)]
  expect advice(match_from("Acme", 300, "Ann Lee"), promises) == "Clear: 300.00 on 2"
  expect advice(match_from("Acme", 120, "Ann Lee"), promises) == "Likely: 120.00 on 2"
  expect advice(match_from("Acme", 500, "LEE, ANN M"), promises)
    == "Likely: 300.00 on 2, 200.00 for Ann Lee"
  expect advice(match_from("Acme", 300, "Cy Wu"), promises) == "Likely: 300.00 for Cy Wu"
}

test "the employer and the employee are known by their other names" {
  known = [tie("ACM Benefits", :other_name, "Acme"), tie("Nan Moss", :other_name, "Ann Lee")]
  arrived = match_from(each("Acme Inc.", "ACM Benefits"), 300, each("A. Lee", "ANNLEE", "Nan Moss"))
  expect advice(arrived, [to_match("Acme", 300, "Ann Lee")], known) == "Clear: 300.00 on 1"
}

test "another employer's promise isn't paid, and is a doubt unless she's known to work for both" {
  (arrived, promises) = (match_from("Heron", 300, "Ann Lee"), [to_match("Acme", 300, "Ann Lee")])
  expect advice(arrived, promises) == "Unsure: 300.00 for Ann Lee"
  expect advice(arrived, promises, [tie("Heron", :employer, "Ann Lee")])
    == "Likely: 300.00 for Ann Lee"
}

test "a son's match isn't his father's, and a name that fits both is marked Unsure" {
  promises = [
    to_match("Acme", 30, "John Roy Sr", "2026-03-01"),
    to_match("Acme", 30, "John Roy Jr"),
  ]
  expect advice(match_from("Acme", 40, "John Roy Sr"), promises)
    == "Likely: 30.00 on 1, 10.00 for John Roy Sr"
  expect advice(match_from("Acme", 70, "John Roy"), promises)
    == "Unsure: 30.00 on 2, 30.00 on 1, 10.00 for John Roy"
}

test "it holds the reminders of the employee, the employer, and anyone else who promised it" {
  var ledger = Ledger()
  employee = each("Ann Lee", "The Giving Fund", "???")
  for promise in [
    terms(employee, 9),
    terms("Acme", 9),
    to_match("Heron", 9, employee),
    terms("Bo Park", 9),
  ] {
    ledger.add_pledge(promise)
  }

  ledger.add_receipt(match_from("Acme", 5, employee))
  listed = reminders.lists(ledger, [], day("2027-01-01")).to_remind
  expect listed.map(it => it.pledge.terms.donor.text) == ["Bo Park"]
}

const cast: List<Text> = ["Acme", "Heron Works", "Ann Lee", "Bo Lee"]

const memos: List<Text> = [
  "",
  "payroll",
  "Heron Works match for Bo Lee",
  "in honor of Ann Lee",
  "plus",
]

type Promises = List<(u8, u8, u8)> where it.size <= 8

test "whatever else is promised or written, just that employer's promises for her are paid" (
  drawn: Promises,
  size: u8,
  memo: u8,
) {
  promises = drawn.map(((donor, employee, dollars)) => Terms {
    ..terms(cast[donor % cast.size], Money.units(100 + Int(dollars % 4) * 100)),
    matching: Name.of(cast.get(employee % 5) else ""),
  })

  amount = Money.units(100 + Int(size % 8) * 100)
  arrived = match_from("Acme", amount, "Ann Lee", memo: memos[memo % memos.size])
  known = [tie("Acme", :employer, "Bo Lee"), tie("Bo Lee", :spouse, "Ann Lee")]
  verdict = suggested(arrived, promises, known).verdict

  meant = promises.filter(it => it.donor.text == "Acme" and it.matching?.text == "Ann Lee")
  expect verdict.payments.all(it => meant.has(promises[Int(it.pledge) - 1]))
  expect verdict.on_pledges() == min(amount, meant.sum(it => Money(it.amount)))
  expect verdict.on_pledges() + verdict.matched() == amount
  expect verdict.matches.all(it => it.employee.text == "Ann Lee")
}
