// Clues, put into words.
import ../rules/clues { Clue, Fit }
import ../rules/names { Likeness }
import ../rules/ties { Connection }

pub fn clue(it: Clue) -> Text {
  match it {
    :payer_is(likeness) => of_likeness(likeness)
    :payer_is_tied(connection) => of_connection(connection)
    :payer_resembles(connection) => "The payer’s name is a little like {connection.name.text}"
    :payer_is_anonymous => "The payer has no name, so it could be anyone"
    :memo_names(name) => "The memo names {name.text}"
    :memo_has_surname => "The memo has their surname"
    :amount_is(fit) => of_fit(fit)
    :on_schedule(0) => "Arrived on the day that it was due"
    :on_schedule(days) if days > 0 => "Arrived {days.with_noun("day", "days")} after it was due"
    :on_schedule(days) => "Arrived {(-days).with_noun("day", "days")} before it was due"
  }
}

fn of_connection(connection: Connection) -> Text {
  spouse = connection.through else return connection.tie.sentence()
  "{connection.tie.sentence()}, and {spouse.text} is their spouse"
}

table of_likeness(likeness: Likeness) -> Str {
  :same           => "The payer has the donor’s name"
  :variant        => "The payer has a form of the donor’s name"
  :shared_surname => "The payer shares their surname"
  else            => "The payer shares a word of their name"
}

table of_fit(fit: Fit) -> Str {
  :next_installment  => "Exactly what the next installment needs"
  :usual_installment => "Exactly one installment"
  :all_that_is_due   => "Exactly what had fallen due"
  :whole_balance     => "Exactly what’s still owed"
}
