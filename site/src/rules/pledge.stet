// A promise to give, and the installments that it falls due in.
import time { Date }
import ./money { Amount, Balance, Money }
import ./names { Name }

// How many days ahead a donor is told of an installment.
pub const days_of_notice = 30

// The range catches a year that's typed as "27", and leaves room for the longest schedule.
pub type Day = Date where 1900 <= it.year <= 2999, "Enter a date with a four-digit year."
pub type InstallmentCount = Int where 1 <= it <= 120, "Enter from 1 to 120 installments."

pub table Cadence | months: Int | label: Str {
  monthly         | 1           | "monthly"
  quarterly       | 3           | "quarterly"
  half_yearly     | 6           | "half-yearly"
  yearly          | 12          | "yearly"
}

// What was promised. If an employer has promised to match someone's gift, then the employer is the
// donor, and `matching` is the employee.
pub data Terms {
  donor: Name,
  amount: Amount,
  first_due: Day,
  installments: InstallmentCount = 1,
  cadence: Cadence = :monthly,
  matching: Name? = none,
}

// A pledge is never paid or written off for more than was promised.
pub data Pledge {
  terms: Terms,
  paid: Balance = 0,
  written_off: Balance = 0,
  reminded_on: Date? = none,
} where paid + written_off <= terms.amount

// `unpaid` leaves out what was written off.
pub data Installment { key number: Int, due: Date, amount: Money, paid: Money, unpaid: Money }

// What the pledge adds to the appeal, whether or not it has arrived.
pub fn Pledge.counted(self) -> Money { @terms.amount - @written_off }

pub fn Pledge.outstanding(self) -> Money { @terms.amount - @written_off - @paid }

// The installments are equal, except that the last takes any odd cents.
pub fn Terms.usual_installment(self) -> Money { Money.units(@amount.units / @installments) }

// What the first `count` installments come to.
fn Terms.sum_of_first(self, count: Int) -> Money {
  if count >= @installments { @amount } else { @usual_installment() * count }
}

// Each date is counted from the first, so that a short February doesn't move the later ones.
fn Terms.due_date(self, index: Int) -> Date {
  @first_due.plus_months(index * @cadence.months) else panic("a schedule ends before the year 9999")
}

// Payments fill the oldest installment first, and a write-off cancels the latest.
fn Pledge.installment(self, index: Int) -> Installment {
  (start, end) = (@terms.sum_of_first(index), @terms.sum_of_first(index + 1))
  paid_to = Money(@paid).clamp(start, end)
  Installment {
    number: index + 1,
    due: @terms.due_date(index),
    amount: end - start,
    paid: paid_to - start,
    unpaid: @counted().clamp(start, end) - paid_to,
  }
}

pub fn Pledge.schedule(self) -> List<Installment> {
  List.filled_by(@terms.installments, index => @installment(index))
}

// This doesn't build the whole schedule, since it's asked of every pledge for every waiting
// receipt.
pub fn Pledge.next_installment(self) -> Installment? {
  claim if result is some(next) { 0 < next.unpaid <= @outstanding() }

  for index in 0..@terms.installments {
    installment = @installment(index)
    if installment.unpaid > 0 { return installment }
  }

  none
}

// Whether paying this much more would leave no installment partly paid.
pub fn Pledge.is_left_even_by(self, payment: Money) -> Bool {
  each = @terms.usual_installment().units
  payment == @outstanding() or (each > 0 and (@paid + payment).units % each == 0)
}

// What should have arrived before `day`, and hasn't. An installment isn't late on its own date.
pub fn Pledge.overdue(self, day: Date) -> Money {
  // Nobody is asked for more than they still owe.
  claim 0 <= result <= @outstanding()
  claim result == 0 or @is_left_even_by(result)

  // Nothing is late until the first date has passed, and all of it is once the last has.
  claim if day <= @terms.due_date(0) { result == 0 }
  claim if every index in 0..@terms.installments { @terms.due_date(index) < day } {
    result == @outstanding()
  }

  var count = 0
  while count < @terms.installments and @terms.due_date(count) < day { count += 1 }
  max(0, min(@terms.sum_of_first(count), @counted()) - @paid)
}

// What the next installment still needs, if nothing is overdue and its date is near enough.
pub fn Pledge.coming_due(self, day: Date) -> Money {
  // Nothing is both overdue and coming due.
  claim result == 0 or @overdue(day) == 0

  // It's what the next installment needs, just when that's dated today or up to 30 days later.
  claim result
    == if @overdue(day) == 0
        and @next_installment() is some(next)
        and 0 <= next.due.day_number() - day.day_number() <= 30 {
          next.unpaid
        } else {
          0
        }

  // Nobody is asked for more than they owe, or to pay beyond the installment that they've reached.
  claim 0 <= result <= @outstanding()
  claim every count in 0..=@terms.installments {
    if @paid < @terms.sum_of_first(count) { @paid + result <= @terms.sum_of_first(count) }
  }

  if @overdue(day) > 0 { return 0 }
  next = @next_installment() else return 0
  if 0 <= time.days_between(day, next.due) <= days_of_notice { next.unpaid } else { 0 }
}
