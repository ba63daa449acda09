// Short ways to write the values that tests need.
import time { Date }
import ./money { Amount }
import ./names { Name }
import ./pledge { Cadence, InstallmentCount, Terms }
import ./receipt { Memo, Payment, PledgeId, Receipt, Verdict }
import ./ties { Kind, Tie }

pub fn name(text: Str) -> Name { Name.of(text) else panic("a test's name is blank") }

pub fn day(text: Str) -> Date { Date.read(text) else panic("a test's date is wrong") }

pub fn terms(
  donor: Str,
  amount: Amount,
  first_due: Str = "2026-01-15",
  installments: InstallmentCount = 1,
  cadence: Cadence = :quarterly,
) -> Terms {
  Terms { donor: name(donor), amount, first_due: day(first_due), installments, cadence }
}

pub fn check_from(payer: Str, amount: Amount, date: Str = "2026-01-15", memo: Str = "") -> Receipt {
  Receipt { payer: name(payer), amount, date: day(date), memo: Memo.of(memo) }
}

pub fn paying(parts: [(PledgeId, Amount)]) -> Verdict {
  Verdict { payments: parts.map(((pledge, amount)) => Payment { pledge, amount }) }
}

pub fn tie(payer: Str, kind: Kind, donor: Str) -> Tie {
  Tie { payer: name(payer), kind, donor: name(donor) }
}
