// The figures that the page shows for the appeal as a whole.
import ./ledger { Ledger }
import ./money { Money }

pub data Totals {
  raised: Money,
  received: Money,
  outstanding: Money,
  // These three are the parts of `received`.
  on_pledges: Money,
  matches: Money,
  gifts: Money,
  // This is in none of the others.
  waiting: Money,
}

pub fn Totals.of(ledger: Ledger) -> Totals {
  claim result.raised == result.received + result.outstanding

  entries = ledger.entries.values()
  Totals {
    raised: ledger.raised(),
    received: ledger.received(),
    outstanding: ledger.outstanding(),
    on_pledges: entries.sum(it => it.on_pledges()),
    matches: entries.sum(it => it.matched()),
    gifts: entries.sum(it => it.new_gift()),
    waiting: entries.filter(it => it.is_waiting()).sum(it => it.receipt.amount),
  }
}

// What the total would be if every receipt with a verdict were simply added to every pledge.
pub fn Totals.if_counted_twice(self) -> Money { @raised + @on_pledges }
