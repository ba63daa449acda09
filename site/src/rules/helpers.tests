// Short ways to write the values that tests need.
import time { Date }
import ./money { Amount }
import ./names { Name }
import ./pledge { Cadence, InstallmentCount, Terms }

pub fn name(text: Str) -> Name { Name.of(text) else panic("a test's name is blank") }

pub fn day(text: Str) -> Date { Date.read(text) else panic("a test's date is wrong") }

pub fn terms(
  donor: Str,
  amount: Amount,
  first_due: Str = "2026-01-15",
  installments: InstallmentCount = 1,
  cadence: Cadence = :quarterly,
) -> Terms {
  Terms { donor: name(donor), amount, first_due: day(first_due), installments, cadence }
}
