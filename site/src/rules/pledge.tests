import ./helpers { day, terms }

test "the last installment takes the odd cents" {
  pledge = Pledge { terms: terms("Ann Lee", 100, installments: 3) }
  expect pledge.schedule().map(it => it.amount) == [33.33, 33.33, 33.34]
}

test "a schedule that starts on the 31st keeps to the ends of months" {
  pledge = Pledge { terms: terms("Ann Lee", 300, "2027-01-31", 3, :monthly) }
  expect pledge.schedule().map(it => "{it.due}") == ["2027-01-31", "2027-02-28", "2027-03-31"]
}

test "each cadence has its own gap" {
  second_dates =
    Cadence.all.map(cadence => "{terms("Ann Lee", 2, "2026-01-15", 2, cadence).due_date(1)}")
  expect second_dates == ["2026-02-15", "2026-04-15", "2026-07-15", "2027-01-15"]
}

test "payments fill the oldest installments, and a write-off cancels the latest" {
  pledge = Pledge { terms: terms("Ann Lee", 400, installments: 4), paid: 130, written_off: 150 }
  expect pledge.schedule().map(it => (it.paid, it.unpaid)) == [(100, 0), (30, 70), (0, 50), (0, 0)]
  expect pledge.next_installment()?.number == 2
  expect pledge.outstanding() == 120
}

test "an installment is overdue from the day after its date" {
  pledge = Pledge { terms: terms("Ann Lee", 400, installments: 4), paid: 130 }
  expect pledge.overdue(day("2026-04-15")) == 0
  expect pledge.overdue(day("2026-04-16")) == 70
  expect pledge.overdue(day("9999-12-31")) == 270
}

test "an installment is coming due from 30 days before its date, until the end of that day" {
  pledge = Pledge { terms: terms("Ann Lee", 400, installments: 4), paid: 130 }
  expect pledge.coming_due(day("1900-01-01")) == 0
  expect pledge.coming_due(day("2026-03-15")) == 0
  expect pledge.coming_due(day("2026-03-16")) == 70
  expect pledge.coming_due(day("2026-04-15")) == 70
  expect pledge.coming_due(day("2026-04-16")) == 0
  expect pledge.coming_due(day("9999-12-31")) == 0
}

test "only one installment is coming due, though two are within 30 days" {
  monthly = terms("Ann Lee", 100, "2027-02-01", 3, :monthly)
  expect Pledge { terms: monthly }.coming_due(day("2027-02-01")) == 33.33
  expect Pledge { terms: monthly, paid: 66.66 }.coming_due(day("2027-03-02")) == 33.34
}

test "what's written off isn't coming due" {
  pledge = Pledge { terms: terms("Ann Lee", 400, installments: 4), paid: 130, written_off: 250 }
  expect pledge.coming_due(day("2026-04-01")) == 20
  expect Pledge { ..pledge, written_off: 270 }.coming_due(day("2026-04-01")) == 0
}

test "an installment of no cents doesn't hide the one that's coming due" {
  pledge = Pledge { terms: terms("Ann Lee", 0.02, "2027-01-15", 3, :monthly) }
  expect pledge.coming_due(day("2027-01-10")) == 0
  expect pledge.coming_due(day("2027-03-01")) == 0.02
}

test "the schedule agrees with the balances" (
  amount: Amount,
  installments: InstallmentCount,
  cadence: Cadence,
  paid_part: u8,
  written_off_part: u8,
  days_later: u16,
) {
  paid = Money.units(amount.units * paid_part / 255)
  written_off = Money.units((amount - paid).units * written_off_part / 255)
  pledge = Pledge {
    terms: terms("Ann Lee", amount, "2026-01-31", installments, cadence),
    paid,
    written_off,
  }

  today = day("2026-01-01").plus_days(days_later) else panic("that's in range")

  schedule = pledge.schedule()
  expect schedule.sum(it => it.amount) == amount
  expect schedule.sum(it => it.paid) == paid
  expect schedule.sum(it => it.unpaid) == pledge.outstanding()
  expect schedule.filter(it => it.due < today).sum(it => it.unpaid) == pledge.overdue(today)

  next = schedule.first_where(it => it.unpaid > 0) else return
  for days_left in [-1, 0, 1, 30, 31] {
    asked_on = next.due.plus_days(-days_left) else panic("that's in range")
    expect pledge.coming_due(asked_on) == if days_left is -1 | 31 { 0 } else { next.unpaid }
  }
}
