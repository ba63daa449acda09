// Short ways to write the values that tests need.
import time { Date }
import ./book { Appeal, Book }
import ./money { Amount }
import ./names { Name }
import ./pledge { Cadence, InstallmentCount, Terms }
import ./receipt { Memo, Payment, PledgeId, Receipt, Verdict }
import ./ties { Kind, Tie }

pub fn name(text: Str) -> Name { Name.of(text) else panic("a test's name is blank") }

pub fn day(text: Str) -> Date { Date.read(text) else panic("a test's date is wrong") }

pub fn terms(
  donor: Str,
  amount: Amount,
  first_due: Str = "2026-01-15",
  installments: InstallmentCount = 1,
  cadence: Cadence = :quarterly,
) -> Terms {
  Terms { donor: name(donor), amount, first_due: day(first_due), installments, cadence }
}

// An employer's promise to match an employee's gift.
pub fn to_match(
  employer: Str,
  amount: Amount,
  employee: Str,
  first_due: Str = "2026-01-15",
) -> Terms {
  Terms { ..terms(employer, amount, first_due), matching: name(employee) }
}

pub fn check_from(payer: Str, amount: Amount, date: Str = "2026-01-15", memo: Str = "") -> Receipt {
  Receipt { payer: name(payer), amount, date: day(date), memo: Memo.of(memo) }
}

// A match as a payout's report gives it.
pub fn match_from(
  employer: Str,
  amount: Amount,
  employee: Str,
  date: Str = "2026-01-15",
  memo: Str = "",
) -> Receipt {
  Receipt { ..check_from(employer, amount, date), memo: Memo.of(memo, employee: name(employee)) }
}

pub fn paying(parts: [(PledgeId, Amount)]) -> Verdict {
  Verdict { payments: parts.map(((pledge, amount)) => Payment { pledge, amount }) }
}

pub fn tie(payer: Str, kind: Kind, donor: Str) -> Tie {
  Tie { payer: name(payer), kind, donor: name(donor) }
}

// The promises are numbered from 1.
pub fn book_of(promises: [Terms], known_ties: [Tie] = []) -> Book {
  var made = Book { ..Book(Appeal { title: "Roof" }), ties: known_ties }
  for promise in promises { made.ledger.add_pledge(promise) }
  made
}

// What the page saved before it kept a statement's other columns, and before the appeal was moved.
// Ann Lee has paid 400 of 1,000, and both were imported.
pub const older_appeal: Text = [
  `{"appeal":{"title":"Roof","currency":"usd"},"ledger":{"pledges":[{"id":1,"terms":`,
  `{"donor":"Ann Lee","amount":1000.00,"first_due":"2027-01-01","installments":1,`,
  `"cadence":"monthly"},"written_off":0.00}],"entries":[{"id":2,"entry":{"receipt":`,
  `{"payer":"Ann Lee","amount":400.00,"date":"2027-02-01","memo":"Ann's pledge"},"verdict":`,
  `{"payments":[{"pledge":1,"amount":400.00}],"matches":[],"to_thank":["Ann Lee"]},`,
  `"thanked":[],"linked_to":[]}}],"next_id":3},"ties":[],"is_sample":false,"imported":[`,
  `{"pledge":{"donor":"Ann Lee","amount":1000.00,"first_due":"2027-01-01","installments":1,`,
  `"cadence":"monthly"}},{"receipt":{"payer":"Ann Lee","amount":400.00,"date":"2027-02-01",`,
  `"memo":"Ann's pledge"}}]}`,
].join("")
