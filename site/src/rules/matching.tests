// What's suggested for a match that a payout's report gives.
import ./book { Book }
import ./helpers { book_of, check_from, day, match_from, terms, tie, to_match }
import ./money { Amount }
import ./officer { confirm_as_suggested, suggested }
import ./pledge { Terms }
import ./reminders

// Promises are numbered from 1.
fn advice(arrived: Receipt, promises: [Terms], known: [Tie] = []) -> Text {
  it = suggested(book_of(promises, known), arrived)
  payments = it.verdict.payments.map(part => "{part.amount} on {Int(part.pledge)}")
  matches = it.verdict.matches.map(part => "{part.amount} for {part.employee.text}")
  "{it.reason.confidence.label}: {(payments + matches).join(", ")}"
}

test "it pays the employer's promise to match that employee, and the rest is a new match" {
  promises = [terms("Acme", 500), to_match("Acme", 300, "Ann Lee"), terms("Ann Lee", 500)]
  expect advice(match_from("Acme", 300, "Ann Lee"), promises) == "Clear: 300.00 on 2"
  expect advice(match_from("Acme", 120, "Ann Lee"), promises) == "Likely: 120.00 on 2"
  expect advice(match_from("Acme", 500, "LEE, ANN M"), promises)
    == "Likely: 300.00 on 2, 200.00 for Ann Lee"
  expect advice(match_from("Acme", 300, "Cy Wu"), promises) == "Likely: 300.00 for Cy Wu"
}

test "the employer and the employee are known by their other names" {
  known = [tie("ACM Benefits", :other_name, "Acme"), tie("Nan Moss", :other_name, "Ann Lee")]
  arrived = match_from(each("Acme Inc.", "ACM Benefits"), 300, each("A. Lee", "ANNLEE", "Nan Moss"))
  expect advice(arrived, [to_match("Acme", 300, "Ann Lee")], known) == "Clear: 300.00 on 1"
}

test "another employer's promise isn't paid, and is a doubt unless she's known to work for both" {
  (arrived, promises) = (match_from("Heron", 300, "Ann Lee"), [to_match("Acme", 300, "Ann Lee")])
  expect advice(arrived, promises) == "Unsure: 300.00 for Ann Lee"
  expect advice(arrived, promises, [tie("Heron", :employer, "Ann Lee")])
    == "Likely: 300.00 for Ann Lee"
}

test "a son's match isn't his father's, and a name that fits both is marked Unsure" {
  promises = [
    to_match("Acme", 30, "John Roy Sr", "2026-03-01"),
    to_match("Acme", 30, "John Roy Jr"),
  ]
  expect advice(match_from("Acme", 40, "John Roy Sr"), promises)
    == "Unsure: 30.00 on 1, 10.00 for John Roy Sr"
  expect advice(match_from("Acme", 70, "John Roy"), promises)
    == "Unsure: 30.00 on 2, 30.00 on 1, 10.00 for John Roy"
}

test "it holds the reminders of the employee, the employer, and anyone else who promised it" {
  var ledger = Ledger()
  employee = each("Ann Lee", "The Giving Fund", "???")
  for promise in [
    terms(employee, 9),
    terms("Acme", 9),
    to_match("Heron", 9, employee),
    terms("Bo Park", 9),
  ] {
    ledger.add_pledge(promise)
  }

  ledger.add_receipt(match_from("Acme", 5, employee))
  listed = reminders.lists(ledger, [], day("2027-01-01")).overdue.to_remind
  expect listed.map(it => it.pledge.terms.donor.text) == ["Bo Park"]
}

const cast: List<Text> = ["Acme", "Heron Works", "Ann Lee", "Bo Lee"]

const memos: List<Text> = [
  "",
  "payroll",
  "Heron Works match for Bo Lee",
  "in honor of Ann Lee",
  "plus",
]

type Promises = List<(u8, u8, u8)> where it.size <= 8

test "whatever else is promised or written, just that employer's promises for her are paid" (
  drawn: Promises,
  size: u8,
  memo: u8,
) {
  promises = drawn.map(((donor, employee, dollars)) => Terms {
    ..terms(cast[donor % cast.size], Money.units(100 + Int(dollars % 4) * 100)),
    matching: Name.of(cast.get(employee % 5) else ""),
  })

  amount = Money.units(100 + Int(size % 8) * 100)
  arrived = match_from("Acme", amount, "Ann Lee", memo: memos[memo % memos.size])
  known = [tie("Acme", :employer, "Bo Lee"), tie("Bo Lee", :spouse, "Ann Lee")]
  verdict = suggested(book_of(promises, known), arrived).verdict

  meant = promises.filter(it => it.donor.text == "Acme" and it.matching?.text == "Ann Lee")
  expect verdict.payments.all(it => meant.has(promises[Int(it.pledge) - 1]))
  expect verdict.on_pledges() == min(amount, meant.sum(it => Money(it.amount)))
  expect verdict.on_pledges() + verdict.matched() == amount
  expect verdict.matches.all(it => it.employee.text == "Ann Lee")
}

// Each person, with their family.
const staff: List<(Text, Text)> = [
  ("Robert Hale", "hale"),
  ("Bob Hale", "hale"),
  ("HALE, TED", "hale"),
  ("HALE, SUE", "hale"),
  ("Cy Wu", "wu"),
  ("Robert Pike", "pike"),
]

const wordings: List<Text> = ["Match for *", "MATCHING GIFT FOR *", "* match", "For *, matched"]

// Acme and Heron employ all the staff. Each has given 200, so any may be matched.
fn with_staff(promises: [Terms]) -> Book {
  var made = book_of(promises)
  for (person, _) in staff {
    for employer in ["Acme", "Heron"] { made.add_tie(tie(employer, :employer, person)) }
    confirm_as_suggested(edit made, check_from(person, 200))
  }

  made
}

test "a new match is Unsure just when its employer still owes one for the same family" (
  drawn: Promises,
  who: u8,
  wording: u8,
  size: u8,
  is_reported: Bool,
) {
  (employee, family) = staff[who % staff.size]
  promises = drawn.map(
    ((employer, other, hundreds)) => to_match(
      ["Acme", "Heron"][employer % 2],
      Money.units(10_000 + Int(hundreds % 2) * 10_000),
      staff[other % staff.size].0,
    )
  )

  amount = Money.units(10_000 + Int(size % 3) * 10_000)
  arrived = if is_reported {
    match_from("Acme", amount, employee)
  } else {
    check_from("Acme", amount, memo: wordings[wording % wordings.size].replace("*", employee))
  }

  it = suggested(with_staff(promises), arrived)
  if it.verdict.matches.is_empty() { return }

  var still_owes = false
  for at, promise in promises {
    is_kin = staff[drawn[at].1 % staff.size].1 == family
    is_open = it.verdict.toward(receipt.PledgeId(at + 1)) < promise.amount
    if promise.donor.text == "Acme" and is_kin and is_open { still_owes = true }
  }

  // Several promises for this one employee are a doubt of their own.
  if it.verdict.payments.size < 2 { expect (it.reason.confidence == :unsure) == still_owes }
}

test "so it is if the promised one is for someone who's tied to the employee, under any name" {
  kind = each(ties.Kind.spouse, ties.Kind.relative, ties.Kind.foundation)
  (promised, employee) = each(
    ("Robert Hale", "Di Fox"),
    ("Di Fox", "Jo Stone"),
    ("Bob Hale", "Jo Stone"),
    ("Jo Stone", "Bob Hale"),
  )
  known = [tie("Di Fox", kind, "Robert Hale"), tie("Jo Stone", :other_name, "Robert Hale")]
  expect advice(match_from("Acme", 50, employee), [to_match("Acme", 300, promised)], known)
    == "Unsure: 50.00 for {employee}"
}

test "a promised match is paid as Unsure just when the memo calls it a match for another" {
  (memo, is_unsure) = each(
    ("Match for Cy Wu", true),
    ("MATCHING GIFT FOR BOB HALE", true),
    ("Matches, for the spring", true),
    ("Match for Robert Hale", false),
    ("Match for Jo Stone", false),
    ("Robert Hale, matched for the roof", false),
    ("Matching gift", false),
    ("Thanks for the match", false),
    ("For the roof", false),
  )

  known = [tie("Jo Stone", :other_name, "Robert Hale")]
  kept = book_of([to_match("Acme", 300, "Robert Hale")], known)
  for amount in [Amount(50), 300, 400] {
    it = suggested(kept, check_from("Acme", amount, memo: memo))
    expect it.verdict.on_pledges() == min(amount, 300)
    expect (it.reason.confidence == :unsure) == is_unsure
  }
}

test "an employer that a third party's memo names counts as the match's employer" {
  arrived = check_from("Harbor", 50, memo: "Acme match for Bob Hale")
  var kept = book_of([to_match("Acme", 300, "Robert Hale")])
  confirm_as_suggested(edit kept, check_from("Bob Hale", 50))
  it = suggested(kept, arrived)
  expect it.reason == :kin_match
    and it.verdict.matches.map(part => part.employee.text) == ["Bob Hale"]
}
