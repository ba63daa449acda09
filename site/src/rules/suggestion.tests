import ./book { Book }
import ./helpers { book_of, check_from, name, terms, tie, to_match }
import ./ledger { Ledger }
import ./officer
import ./pledge { Terms }
import ./receipt { PledgeId }
import ./reminders
import ./ties { Tie }

fn known_ties() -> List<Tie> {
  [
    tie("Tom Reyes", :spouse, "Ann Whitfield"),
    tie("Bluebird Foundation", :foundation, "Ann Whitfield"),
    tie("Bluebird Foundation", :foundation, "Bo Park"),
    tie("Northwind Labs", :employer, "Ann Whitfield"),
    tie("Northwind Labs", :employer, "Cy Wu"),
    tie("Northwind Labs", :employer, "Di Fox"),
    tie("NWL Benefits", :other_name, "Northwind Labs"),
    tie("Bluebird Foundation", :other_name, "BBF Grants"),
  ]
}

// Ann has paid the first of four installments of 250, and the second is due on April 15. Cy has
// given 80, and Di 60, which Northwind has promised to match.
fn example() -> Ledger {
  var ledger = Ledger()
  ann = ledger.add_pledge(terms("Ann Whitfield", 1000, installments: 4))
  ledger.add_pledge(terms("Bo Park", 600, installments: 2))
  ledger.add_pledge(to_match("Northwind Labs", 60, "Di Fox"))
  ledger.decide(ledger.add_receipt(check_from("Ann Whitfield", 250)), helpers.paying([(ann, 250)]))
  ledger.decide(ledger.add_receipt(check_from("Cy Wu", 80)), Verdict {})
  ledger.decide(ledger.add_receipt(check_from("Di Fox", 60)), Verdict {})
  ledger
}

fn with_ties(ledger: Ledger) -> Book { Book { ..book_of([], known_ties()), ledger } }

fn found_for(receipt: Receipt, ledger: Ledger) -> List<Candidate> {
  officer.shown(with_ties(ledger), receipt)
}

fn suggested(receipt: Receipt, ledger: Ledger) -> Suggestion {
  officer.suggested(with_ties(ledger), receipt)
}

fn advice(payer: Str, amount: Amount, memo: Str = "") -> Text {
  ledger = example()
  it = suggested(check_from(payer, amount, "2026-04-10", memo), ledger)
  payments =
    it.verdict.payments.map(p => "{p.amount} on {ledger.pledges[p.pledge].terms.donor.text}")
  matches = it.verdict.matches.map(m => "{m.amount} matching {m.employee.text}")
  "{it.reason.name}: {(payments + matches).join(", ")}"
}

test "an installment is recognized under a spouse's or a foundation's name" {
  expect advice("A. Whitfield", 250) == "fits_pledge: 250.00 on Ann Whitfield"
  expect advice("Tom Reyes", 750) == "fits_pledge: 750.00 on Ann Whitfield"
  expect advice("The Bluebird Foundation", 300) == "fits_pledge: 300.00 on Bo Park"
  expect advice("Harbor Fund", 250, "advised by Tom Reyes") == "memo_fits: 250.00 on Ann Whitfield"
}

test "one check is split between promises, or between a promise and a new gift" {
  expect advice("Bluebird Foundation", 550) == "adds_up: 250.00 on Ann Whitfield, 300.00 on Bo Park"
  expect advice("Ann Whitfield", 900) == "with_extra: 750.00 on Ann Whitfield"
  expect advice("Ann Whitfield", 400, "April plus a bit") == "part_payment: 400.00 on Ann Whitfield"
  expect advice("Ann Whitfield", 400, "April, and extra") == "says_extra: 250.00 on Ann Whitfield"
  expect advice("Ann Whitfield", 400) == "part_payment: 400.00 on Ann Whitfield"
}

test "an employer's check is a match, even when it's the size of the employee's installment" {
  expect advice("Northwind Labs", 250) == "matches_gift: 250.00 matching Ann Whitfield"
  expect advice("Northwind Labs", 250, "payroll") == "memo_fits: 250.00 on Ann Whitfield"
  expect advice("Acme", 80, "Match for Cy Wu") == "matches_gift: 80.00 matching Cy Wu"
  expect advice("Acme", 250, "Match for Bo Park") == "probable_match: 250.00 matching Bo Park"
}

test "a foundation or an employer gets the same suggestion under its other name" {
  expect advice("BBF Grants", 300) == "fits_pledge: 300.00 on Bo Park"
  expect advice("NWL Benefits", 250) == "matches_gift: 250.00 matching Ann Whitfield"
  expect advice("NWL Benefits", 250, "payroll") == "memo_fits: 250.00 on Ann Whitfield"
}

test "a match that was promised is an old promise, but only for its own employee" {
  expect advice("Northwind Labs", 60) == "fits_pledge: 60.00 on Northwind Labs"
  expect advice("Northwind Labs", 60, "match: Cy Wu") == "probable_match: 60.00 matching Cy Wu"
  expect advice("Northwind Labs", 140, "Cy Wu, Di Fox")
    == "adds_up: 60.00 on Northwind Labs, 80.00 matching Cy Wu"
}

test "thin clues are called thin" {
  expect advice("Whitfield Family Trust", 250) == "surname_fits: 250.00 on Ann Whitfield"
  expect advice("Eve Stone", 250) == "weak_clues: "
  expect advice("Eve Stone", 40, "in honor of Ann Whitfield") == "weak_clues: "
  expect advice("Eve Stone", 40) == "no_clues: "
}

test "between two of a donor's promises, the date decides, or else the officer is warned" {
  var ledger = Ledger()
  spring = ledger.add_pledge(terms("Bo Park", 100, "2026-04-01"))
  autumn = ledger.add_pledge(terms("Bo Park", 100, "2026-10-01"))
  in_autumn = suggested(check_from("Bo Park", 100, "2026-09-10"), ledger)
  expect in_autumn.reason == :fits_pledge and in_autumn.verdict.toward(autumn) == 100
  in_summer = suggested(check_from("Bo Park", 100, "2026-09-09"), ledger)
  expect in_summer.reason == :fits_several and in_summer.verdict.toward(spring) == 100
}

const payers: List<Text> = [
  "Ann Whitfield",
  "Tom Reyes",
  "Bluebird Foundation",
  "Northwind Labs",
  "Jo Park",
  "Anonymous",
  "Eve Stone",
]

const memos: List<Text> = ["", "payroll", "match Cy Wu", "extra", "Bo Park", "Di Fox"]

test "the ledger accepts every suggestion, and no candidate's donor is reminded" (
  arrivals: List<(u8, u8, u8)>,
) {
  var ledger = example()
  for (payer, tens, memo) in arrivals {
    amount = Money.units((Int(tens) + 1) * 1000)
    arrived =
      check_from(payers[payer % payers.size], amount, "2026-04-10", memos[memo % memos.size])
    id = ledger.add_receipt(arrived)
    to_remind = reminders.lists(ledger, known_ties(), helpers.day("2030-01-01")).overdue.to_remind
    expect not found_for(arrived, ledger)
      .any(it => to_remind.any(overdue => overdue.id == it.open.id))
    ledger.decide(id, suggested(arrived, ledger).verdict)
  }
}

test "an employee's own money doesn't pay the match that their employer promised" {
  expect advice("Di Fox", 60, "payroll") == "weak_clues: "
}

test "a gift that has been matched isn't expected to be matched again" {
  var ledger = example()
  first = check_from("Northwind Labs", 50, memo: "Cy Wu")
  ledger.decide(ledger.add_receipt(first), suggested(first, ledger).verdict)
  left = matching.employees(first, ledger, known_ties()).map(it => (it.name.text, it.unmatched))
  expect left == [("Cy Wu", 30), ("Ann Whitfield", 250), ("Di Fox", 0)]
}

test "a stranger's match is new only beyond what's promised for those whom its memo names" (
  promises: List<(u8, u8, u8)>,
  named: List<u8>,
  wording: u8,
  tens: u8,
) {
  staff = ["Ann Whitfield", "Cy Wu", "José O'Neil"]
  chosen = named.map(it => staff[it % 3])
  var ledger = Ledger(), meant = List<PledgeId>()
  ledger.add_pledge(terms("Ann Whitfield", 1000, installments: 4))
  for (employer, employee, size) in promises {
    donor = ["Northwind Labs", "Heron Works"][employer % 2]
    id = ledger.add_pledge(
      to_match(donor, Money.units((Int(size) + 1) * 1000), staff[employee % 3])
    )
    if chosen.has(staff[employee % 3]) { meant.push(id) }
  }

  opening =
    ["Match for", "MATCHING GIFT:", "Matches", "Payroll giving, matched plus fees:"][wording % 4]
  amount = Money.units((Int(tens) + 1) * 1000)
  arrived = check_from("Harbor Charitable", amount, memo: "{opening} {chosen.join(" and ")}")
  id = ledger.add_receipt(arrived)
  to_remind = reminders.lists(ledger, known_ties(), helpers.day("2030-01-01")).overdue.to_remind
  shown = found_for(arrived, ledger).map(it => it.open.id)
  expect meant.all(it => shown.has(it)) and not to_remind.any(it => meant.has(it.id))

  (before, owed) = (ledger.raised(), meant.sum(it => ledger.pledges[it].outstanding()))
  ledger.decide(id, suggested(arrived, ledger).verdict)
  expect ledger.raised() == before + max(amount - owed, 0)
  expect meant.sum(it => ledger.pledges[it].outstanding()) == max(owed - amount, 0)
}

// The promises are numbered from 1.
fn advice_on(promises: [Terms], payer: Str, amount: Amount, memo: Str = "") -> Text {
  var ledger = Ledger()
  for promise in promises { ledger.add_pledge(promise) }
  it = suggested(check_from(payer, amount, "2026-04-10", memo), ledger)
  payments = it.verdict.payments.map(p => "{p.amount} on {Int(p.pledge)}")
  "{it.reason.confidence.label}: {payments.join(", ")}"
}

test "a name settles which promised match is meant, or else they're paid in turn" {
  two = [to_match("Acme", 300, "Jo Kim", "2026-04-01"), to_match("Heron Works", 500, "Jo Kim")]
  expect advice_on(two, "Harbor", 500, "Acme match for Jo Kim") == "Likely: 300.00 on 1"
  expect advice_on(two, "Acme", 500, "Match for Jo Kim") == "Likely: 300.00 on 1"
  expect advice_on(two, "Harbor", 300, "Match for Jo Kim") == "Unsure: 300.00 on 1"
  expect advice_on(two, "Harbor", 290, "Match for Jo Kim") == "Unsure: 290.00 on 2"
  expect advice_on(two, "Harbor", 900, "Match for Jo Kim") == "Unsure: 500.00 on 2, 300.00 on 1"
}

test "a memo has to call itself a match, and name the employee" {
  memo = each("For Jo Kim", "Match", "Match for Al Kim")
  expect advice_on([to_match("Acme", 300, "Jo Kim")], "Harbor", 290, memo) == "Clear: "
}

test "an employer's own check goes to the match that it names, and can keep its other promises too" {
  own = [terms("Acme", 1000), to_match("Acme", 300, "Jo Kim"), to_match("Acme", 200, "Al Roy")]
  expect advice_on(own, "Acme", 300, "Match for Jo Kim") == "Clear: 300.00 on 2"
  expect advice_on(own, "Acme", 290, "Match for Jo Kim") == "Likely: 290.00 on 2"
  expect advice_on(own, "Acme", 200, "Match for Jo Kim") == "Likely: 200.00 on 2"
  expect advice_on(own[..2], "Acme", 1300, "Pledge, and match for Jo Kim")
    == "Clear: 300.00 on 2, 1000.00 on 1"

  // Northwind is tied to Cy, but not to Jo.
  both = [to_match("Northwind Labs", 300, "Cy Wu"), to_match("Northwind Labs", 200, "Jo Kim")]
  expect advice_on(both, "Northwind Labs", 490, "Match: Cy Wu, Jo Kim")
    == "Unsure: 300.00 on 1, 190.00 on 2"
}

test "money from the employee, or from anyone tied to them, isn't taken for the promised match" {
  promised = [to_match("Acme", 300, "Ann Whitfield")]
  memo = "Match for Ann Whitfield"
  payer = each("A. Whitfield", "Tom Reyes", "Bluebird Foundation")
  expect advice_on(promised, payer, 290, memo) == "Clear: "
  expect advice_on(promised, payer, 300, memo) == "Unsure: "
  expect advice_on(promised, "Northwind Labs", 300, memo) == "Likely: "
}

test "a name in the possessive gives the clues and the suggestion that the plain name gives" {
  var ledger = example()
  for donor in ["José O'Neil", "Al Ross", "LEES DELI"] { ledger.add_pledge(terms(donor, 250)) }
  person = each(
    "Ann Whitfield",
    "Tom Reyes",
    "Bo Park",
    "Mr Park",
    "Bo",
    "Cy Wu",
    "Di Fox",
    "Northwind Labs",
    "Bluebird Foundation",
    "José O’Neil",
    "AL ROSS",
    "Lee's Deli",
    "Anon",
  )

  for (payer, memo) in [
    ("*", ""),
    ("* Fund", ""),
    ("* Bakery", ""),
    ("Harbor", "* pledge"),
    ("Harbor", "It is '*'."),
    ("Harbor", "Match for * gift"),
    ("Harbor", "In honor of * birthday"),
    ("Northwind Labs", "* gift"),
    ("* Fund", "Match for Di Fox"),
  ] {
    plain = check_from(payer.replace("*", person), 250, memo: memo.replace("*", person))
    for ending in ["'s", "’s", "'S", "’S"] {
      owner = "{person}{ending}"
      possessive = check_from(payer.replace("*", owner), 250, memo: memo.replace("*", owner))
      expect found_for(possessive, ledger).map(it => (it.open.id, it.clues))
        == found_for(plain, ledger).map(it => (it.open.id, it.clues))
      expect suggested(possessive, ledger) == suggested(plain, ledger)
    }
  }
}

test "a name with an apostrophe of its own is found with it or without" {
  (donor, written) = each(
    ("Macy's", "MACYS"),
    ("MACYS", "Macy’s"),
    ("Macy's", "Macy's"),
    ("ONEIL", "O'Neil"),
    ("OSHEA", "O'Shea"),
  )
  expect name(donor).likeness(name(written)) == :same
  expect advice_on([terms(donor, 90)], "{written} Inc.", 90) == "Clear: 90.00 on 1"
  expect advice_on([terms(donor, 90)], "Harbor", 40, "{written} pledge") == "Likely: 40.00 on 1"
}

// `balances` has what's owed, what's overdue, what's due within 21 days and within 30, and what's
// coming due, in cents.
data Debt { id: PledgeId, balances: List<Int>, installments: List<Int> }

// Each promise has three monthly installments. On April 10, those up to April 1 are overdue, those
// up to May 1 are within 21 days, and those up to May 10 are within 30.
fn with_debts(drawn: [(u8, u8, u8, u8)]) -> (Ledger, List<Debt>) {
  var ledger = Ledger(), debts = List<Debt>()
  for (size, month, payment, which_day) in drawn[..min(drawn.size, 4)] {
    (each_month, first) = (Int(size % 3) + 1, Int(month % 6) + 1)
    day = [1, 10, 11, 20][which_day % 4]
    due = "2026-0{first}-{day.zero_pad(2)}"
    donor = ["Jo Kim", "KIM, JO", "Dr. J. Kim"][debts.size % 3]
    id = ledger.add_pledge(terms(donor, Money.units(each_month * 3), due, 3, :monthly))
    paid = Int(payment) % (each_month * 3 + 1)
    if Amount.of(Money.units(paid)) is some(amount) {
      ledger.decide(ledger.add_receipt(check_from(donor, amount)), helpers.paying([(id, amount)]))
    }

    overdue = 4 - first + if day == 1 { 1 } else { 0 }
    counts = [3, overdue, overdue + 1, overdue + if day == 10 { 2 } else { 1 }]
    balances = counts.map(count => max(count.clamp(0, 3) * each_month - paid, 0))
    next = each_month - paid % each_month
    coming = if balances[1] == 0 and balances[3] > 0 { next } else { 0 }
    installments = [each_month, next].filter(it => it <= balances[0])
    debts.push(Debt { id, balances: balances + [coming], installments })
  }

  ledger.add_pledge(terms("Al Roy", 1000))
  (ledger, debts)
}

test "an amount is a clue just when one promise expects it, or all of a donor's do together" (
  drawn: List<(u8, u8, u8, u8)>,
) {
  var (ledger, debts) = with_debts(drawn)
  for cents in 1..=37 {
    sums = [0, 1, 2, 3, 4].filter(kind => debts.sum(it => it.balances[kind]) == cents)
    expected = debts.filter(it => {
      (it.balances + it.installments).has(cents) or sums.any(kind => it.balances[kind] > 0)
    })

    arrived = check_from("Harbor Charitable", Money.units(cents), "2026-04-10")
    expect found_for(arrived, ledger).map(it => Int(it.open.id)).sorted()
      == expected.map(it => Int(it.id))
    reason: Reason = if expected.is_empty() { :no_clues } else { :weak_clues }
    expect suggested(arrived, ledger) == Suggestion { verdict: Verdict {}, reason }

    id = ledger.add_receipt(arrived)
    on_hold = reminders.lists(ledger, [], helpers.day("2030-01-01")).overdue.on_hold
    expect on_hold.size
      == if expected.is_empty() { 0 } else { debts.count(it => it.balances[0] > 0) }
    ledger.remove_receipt(id)
  }
}

test "a donor's check for all that's due gives each promise its own, unless one expects just that" (
  drawn: List<(u8, u8, u8, u8)>,
) {
  (ledger, debts) = with_debts(drawn)
  for kind in 0..=4 {
    cents = debts.sum(it => it.balances[kind])
    amount = Amount.of(Money.units(cents)) else continue
    verdict = suggested(check_from("Jo Kim", amount, "2026-04-10"), ledger).verdict
    shares = debts.map(it => verdict.toward(it.id).units)
    if debts.any(it => (it.balances[..3] + it.installments).has(cents)) {
      expect shares.has(cents)
    } else {
      // Another way of reckoning it may come to the same, or the next installments may.
      expect [0, 1, 2, 3, 4].any(way => shares == debts.map(it => it.balances[way]))
        or shares == debts.map(it => it.installments.last() else 0)
      expect kind != 1 or shares == debts.map(it => it.balances[1])
    }
  }
}

test "an amount that's two different sums is shown beside the promises in both" {
  var ledger = Ledger()
  for due in ["2026-01-01", "2026-04-15", "2026-05-10"] {
    ledger.add_pledge(terms("Jo Kim", 100, due))
  }

  expect found_for(check_from("Harbor", 200, "2026-04-10"), ledger).size == 3
}

test "a sum pays what's overdue before it pays as much that's coming due" {
  promises =
    ["2026-01-01", "2026-01-02", "2026-04-15", "2026-04-16"].map(due => terms("Jo Kim", 100, due))
  expect advice_on(promises, "Jo Kim", 200) == "Clear: 100.00 on 1, 100.00 on 2"
}

test "what's due now on several promises comes before what will be due on one" {
  behind = [
    terms("Jo Kim", 1200, "2026-03-05", 12, :monthly),
    terms("Jo Kim", 600, "2026-03-05", 12, :monthly),
  ]
  expect advice_on(behind, "Jo Kim", 300) == "Clear: 200.00 on 1, 100.00 on 2"
  other = terms("Jo Kim", 840, "2026-03-05", 12, :monthly)
  expect advice_on([behind[0], other], "Jo Kim", 210) == "Likely: 210.00 on 2"
}

test "all that a donor owes goes to their own promises, and none to their spouse's" {
  promises = [
    terms("Tom Reyes", 950), terms("Jo Kim", 1200, "2026-09-01", 4),
    terms("Jo Hart", 500, "2026-09-01"),
  ]
  kept =
    book_of(promises, [tie("Tom Reyes", :spouse, "Jo Kim"), tie("Jo Hart", :other_name, "Jo Kim")])
  expect officer.suggested(kept, check_from("Jo Kim", 1700)).verdict
    == helpers.paying([(PledgeId(2), 1200), (PledgeId(3), 500)])
}

test "a sum isn't put on one promise, whoever pays it" {
  two = [terms("Jo Kim", 1200, "2026-04-01", installments: 4), terms("Jo Kim", 500, "2026-04-05")]
  expect advice_on(two, "Jo Kim", 800) == "Clear: 300.00 on 1, 500.00 on 2"
  expect advice_on(two, "Jo Kim", 1700) == "Likely: 1200.00 on 1, 500.00 on 2"
  expect advice_on(two, "Kim Family Trust", 1700) == "Unsure: "
}

test "a promise under an initial is part of the sum for each donor whom it could mean" {
  var ledger = Ledger()
  jo = ledger.add_pledge(terms("Jo Kim", 300))
  either = ledger.add_pledge(terms("J. Kim", 500))
  jan = ledger.add_pledge(terms("Jan Kim", 200))
  expect found_for(check_from("Harbor", 800), ledger).map(it => it.open.id) == [jo, either]
  expect found_for(check_from("Harbor", 700), ledger).map(it => it.open.id) == [either, jan]
}

const wordings: List<Text> = [
  "", "plus", "Additional", "EXTRA", "a little extra.", "extraordinary", "bonus", "new gift",
  "pledge",
]

test "a donor's money is new while they owe only if the memo itself says “extra”, and that's Unsure" (
  in_memo: u8,
  in_cell: u8,
  tens: u8,
  month: u8,
) {
  (written, cell) = (wordings[in_memo % wordings.size], wordings[in_cell % wordings.size])
  amount = Money.units((Int(tens) + 1) * 1000)
  arrived = Receipt {
    ..check_from("Jo Kim", amount, "2026-0{month % 9 + 1}-10"),
    memo: receipt.Memo.of(written, cells: [receipt.Cell { heading: "Account", text: cell }]),
  }

  it = officer.suggested(book_of([terms("Jo Kim", 1200, "2026-03-01", 4)]), arrived)
  if it.verdict.on_pledges() < min(amount, 1200) {
    expect written is "EXTRA" | "a little extra." and it.reason.confidence == :unsure
  } else {
    expect it.reason.confidence != :unsure
  }
}
