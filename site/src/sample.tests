import ./rules/helpers { day }
import ./rules/reminders

test "the sample tells the same story on every day of a leap year" {
  for today in day("2028-01-01").through(day("2028-12-31")) {
    built = build(today)
    to_remind = reminders.lists(built.ledger, built.ties, today).overdue.to_remind
    expect built.ledger.raised() == 86_900
    expect to_remind.map(it => it.pledge.terms.donor.text) == ["Walter Brandt", "Grace Adeyemi"]
  }
}
