// The figures that the page shows for the appeal as a whole.
import ./balances { matches_of, payments_of, sum_of }
import ./ledger { Ledger }
import ./money { Money }
import ./receipt { Entry }

pub data Totals {
  raised: Money,
  received: Money,
  outstanding: Money,
  // These three are the parts of `received`.
  on_pledges: Money,
  matches: Money,
  gifts: Money,
  // These are in none of the others.
  waiting: Money,
  fees: Money,
}

pub fn Totals.of(ledger: Ledger) -> Totals {
  claim result.raised == result.received + result.outstanding

  // Each receipt is in just one of these two, in full.
  claim result.received == ledger.entries.values().sum(it => amount_if(it.verdict is not none, it))
  claim result.waiting == ledger.entries.values().sum(it => amount_if(it.verdict is none, it))

  // With the fees taken off, they come to what was deposited, where a payout counts once, whole.
  claim result.fees == ledger.payouts.values().sum(it => Money(it.fees))
  claim result.received + result.waiting - result.fees
    == ledger.entries.values().sum(it => amount_if(it.payout is none, it))
      + ledger.payouts.values().sum(it => Money(it.entry.receipt.amount))

  // What's outstanding is what was promised, less what's written off and what has been kept.
  claim result.outstanding + result.on_pledges
    == ledger.pledges.values().sum(it => it.terms.amount - it.written_off)

  // New gifts, new matches and promises kept add up to what's received.
  claim result.gifts + result.matches + result.on_pledges == result.received
  claim result.on_pledges == ledger.entries.values().sum(it => sum_of(payments_of(it)))
  claim result.matches == ledger.entries.values().sum(it => matches_of(it).sum(part => part.amount))
  claim result.gifts >= 0 and result.matches >= 0 and result.on_pledges >= 0
  claim result.outstanding >= 0

  entries = ledger.entries.values()
  Totals {
    raised: ledger.raised(),
    received: ledger.received(),
    outstanding: ledger.outstanding(),
    on_pledges: entries.sum(it => it.on_pledges()),
    matches: entries.sum(it => it.matched()),
    gifts: entries.sum(it => it.new_gift()),
    waiting: entries.filter(it => it.is_waiting()).sum(it => it.receipt.amount),
    fees: ledger.payouts.values().sum(it => Money(it.fees)),
  }
}

spec fn amount_if(is_counted: Bool, entry: Entry) -> Money {
  if is_counted { entry.receipt.amount } else { 0 }
}

// What the total would be if every receipt with a verdict were simply added to every pledge.
pub fn Totals.if_counted_twice(self) -> Money { @raised + @on_pledges }
