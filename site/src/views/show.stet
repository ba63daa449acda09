// How sums and dates are written on the page.
import locale
import time { Date }
import ../rules/money { Money }
import ../rules/pledge { Terms }
import ../rules/receipt { Receipt }
import ../store

// Cents are left off a round sum.
pub fn sum(amount: Money) -> Text {
  locale.money(
    amount,
    store.appeal.currency.code,
    decimals: if amount.units % 100 == 0 { 0 } else { 2 },
  )
}

// The year is left off a date in this one.
pub fn date(day: Date) -> Text {
  locale.date(day, if day.year == store.today.year { :month_and_day } else { :medium })
}

pub fn receipt(it: Receipt) -> Text { "{sum(it.amount)} from {it.payer.text}" }

// What `part` is of `whole`, as the width of a bar.
pub fn percent(part: Money, whole: Money) -> F64 {
  if whole <= 0 {
    0.0
  } else {
    (F64(part.units) * 10_000.0 / F64(whole.units)).round() / 100.0
  }
}

// As in "$6,000 in 12 monthly installments".
pub fn terms(it: Terms) -> Text {
  plan = if it.installments > 1 {
    " in {it.installments} {it.cadence.label} installments"
  } else {
    ""
  }

  reason = if it.matching is some(employee) { " to match {employee.text}" } else { "" }
  "{sum(it.amount)}{plan}{reason}"
}
