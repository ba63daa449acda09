// Clues and verdicts, put into words.
import ../rules/clues { Clue, Reckoning, Sum }
import ../rules/draft { Problem }
import ../rules/hints { Hint }
import ../rules/matching { Employee }
import ../rules/money { Money }
import ../rules/names { Likeness }
import ../rules/receipt { Receipt, Verdict }
import ../rules/ties { Connection }
import ./show

pub fn clue(it: Clue) -> Text {
  match it {
    :payer_is(likeness) => of_likeness(likeness)
    :payer_is_tied(connection) => of_connection(connection)
    :payer_resembles(connection) => "The payer’s name is a little like {connection.name.text}"
    :payer_is_anonymous => "The payer has no name, so it could be anyone"
    :memo_names(name) => "The memo names {name.text}"
    :memo_has_surname => "The memo has their surname"
    :memo_says_match(employee, _) => "The memo calls it a match for {employee.text}"
    :report_says_match(employee, _) => "The report calls it a match for {employee.text}"
    :matches_their_gift => "The report calls it a match for this donor"
    :amount_is(way) => of_reckoning(way)
    :amount_is_paid_ahead => of_reckoning(:due_within_30_days)
    :amount_is_sum(sum) => of_sum(sum)
    :hint(hint) => of_hint(hint)
    :on_schedule(0) => "Arrived on the day that it was due"
    :on_schedule(days) if days > 0 => "Arrived {days.with_noun("day", "days")} after it was due"
    :on_schedule(days) => "Arrived {(-days).with_noun("day", "days")} before it was due"
  }
}

fn of_hint(hint: Hint) -> Text {
  match hint {
    :was_linked => "You linked it to this donor before"
    :was_in_items(name) => "{name.text} was in its items, before it was put back together"
    :has_letters_of(name) => "It has {name.text}, run together with other letters"
    :resembles_other_name(name) => "It has some of {name.text}, which is their other name"
    :payer_is_go_between => "The payer passes on other people’s money, so it could be anyone’s"
    :was_kept_beside => "It held their reminders before a name on a pledge was corrected"
  }
}

fn of_connection(connection: Connection) -> Text {
  var text = connection.tie.sentence()
  if connection.through is some(it) { text += ", and {it.text} is tied to this donor" }
  if connection.stands_for is some(it) { text += ", and {it.text} is tied to this payer" }
  text
}

table of_likeness(likeness: Likeness) -> Str {
  :same           => "The payer has the donor’s name"
  :variant        => "The payer has a form of the donor’s name"
  :shared_surname => "The payer shares their surname"
  else            => "The payer shares a word of their name"
}

table of_reckoning(way: Reckoning) -> Str {
  :whole_balance                   => "Exactly what’s still owed"
  :next_installment or :coming_due => "Exactly what the next installment needs"
  :usual_installment               => "Exactly one installment"
  :overdue or :due_within_21_days  => "Exactly what had fallen due"
  :due_within_30_days              => "Exactly what was due within 30 days"
}

fn of_sum(sum: Sum) -> Text {
  count = sum.parts.size
  if sum.way == :whole_balance {
    return "Exactly what’s still owed on their {count} promises together"
  }

  "Exactly what had fallen due on {count} of their promises together"
}

pub fn unmatched(employee: Employee, receipt: Receipt) -> Text {
  if employee.unmatched == receipt.amount {
    return "Exactly what they’ve given that isn’t matched yet"
  }

  if employee.unmatched == 0 { return "They have no gift that’s left to match" }
  "They’ve given {show.sum(employee.unmatched)} that isn’t matched yet"
}

pub fn problem(it: Problem) -> Text {
  match it {
    :unreadable_amount => "Give each part an amount, such as 250 or 99.50."
    :over_receipt(by) => "The parts come to {show.sum(by)} more than was received."
    :over_pledge(donor, owed) => "{donor.text} owes only {show.sum(owed)} on that promise."
    :pledge_gone => "One of these promises has been removed."
  }
}

// What a verdict will do to the total raised.
pub fn effect(receipt: Receipt, verdict: Verdict) -> Text {
  (promised, new) = (verdict.on_pledges(), receipt.amount - verdict.on_pledges())
  if promised == 0 { return "Adds {show.sum(new)} to the total." }
  if new == 0 { return "Adds nothing. It was counted when it was promised." }

  "Adds {show.sum(new)} to the total. The other {show.sum(promised)} was counted when it was promised."
}

pub fn counted_as_new(given: Money) -> Text {
  "{show.sum(given)} from them is counted as new already."
}

// For a donor who is about to owe more, after this much from them was called new.
pub fn earlier_gifts(given: Money) -> Text {
  "{counted_as_new(given)} If it was toward this pledge, reopen it under Receipts and link it, or it will count twice."
}
