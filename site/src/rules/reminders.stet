// Which promises are overdue, and which of their donors may be reminded.
import time { Date }
import ./candidates
import ./clues
import ./ledger { Ledger }
import ./money { Money }
import ./names { Name }
import ./pledge { Pledge }
import ./receipt { PledgeId, Receipt, ReceiptId }
import ./ties { Connection, Tie }

// `held_by` has the receipts in the queue that might be this donor's.
pub data Overdue { key id: PledgeId, pledge: Pledge, amount: Money, held_by: List<ReceiptId> }

// The date of the oldest installment that hasn't been paid in full.
pub fn Overdue.since(self) -> Date {
  @pledge.next_installment()?.due else panic("an overdue pledge has an unpaid installment")
}

// What a receipt is compared with. It has all of the donor's pledges, since a receipt that might be
// for one of them holds back the reminders for the others too.
pub data Donor { name: Name, connections: List<Connection>, pledges: List<Pledge> }

pub fn donor_of(pledge: Pledge, ledger: Ledger, known_ties: [Tie]) -> Donor {
  name = pledge.terms.donor
  pledges = ledger.pledges.values().filter(other => other.terms.donor.is_like(name))
  Donor { name, connections: ties.connections(known_ties, name), pledges }
}

// Any clue at all is enough. A reminder that waits a day costs little, but one that's sent to
// someone who has paid is an insult.
pub fn might_be_from(receipt: Receipt, donor: Donor) -> Bool {
  claim if donor.goes_by(receipt.payer) { result }

  clues.about_payer(receipt, donor.name, donor.connections).size > 0
    or donor.pledges.any(pledge => clues.amount_fit(receipt, pledge) is not none)
}

// Every overdue promise, whether or not its reminder is held back.
pub fn overdue(ledger: Ledger, known_ties: [Tie], today: Date) -> List<Overdue> {
  claim every id, pledge in ledger.pledges {
    if pledge.overdue(today) > 0 { result.any(it => it.id == id) }
  }

  claim every it in result {
    ledger.pledges.get(it.id) == it.pledge
      and it.amount == it.pledge.overdue(today)
      and it.amount > 0
  }

  claim every it in result {
    it.held_by.is_empty() == is_clear(donor_of(it.pledge, ledger, known_ties), ledger)
  }

  claim every it in result {
    if it.held_by.is_empty() {
      only_strangers_wait(it.pledge.terms.donor, ledger, known_ties)
    }
  }

  var found = List<Overdue>()
  for id, pledge in ledger.pledges {
    amount = pledge.overdue(today)
    if amount == 0 { continue }
    held_by = waiting_from(donor_of(pledge, ledger, known_ties), ledger)
    found.push(Overdue { id, pledge, amount, held_by })
  }

  found
}

fn waiting_from(donor: Donor, ledger: Ledger) -> List<ReceiptId> {
  claim result.is_empty() == is_clear(donor, ledger)
  claim if result.is_empty() {
    every _, entry in ledger.entries {
      if entry.is_waiting() { not donor.goes_by(entry.receipt.payer) }
    }
  }

  var found = List<ReceiptId>()
  for id, entry in ledger.entries {
    if entry.is_waiting() and might_be_from(entry.receipt, donor) { found.push(id) }
  }

  found
}

spec fn is_clear(donor: Donor, ledger: Ledger) -> Bool {
  every _, entry in ledger.entries {
    not (entry.is_waiting() and might_be_from(entry.receipt, donor))
  }
}

spec fn is_beside_none(donor: Name, ledger: Ledger, known_ties: [Tie]) -> Bool {
  open = candidates.open_pledges(ledger, known_ties)
  every _, entry in ledger.entries {
    if entry.is_waiting() {
      not candidates.find(entry.receipt, open).any(it => it.pledge.terms.donor.is_like(donor))
    }
  }
}

// The overdue promises, parted by whether a reminder may go out.
pub data Lists { to_remind: List<Overdue>, on_hold: List<Overdue> }

pub fn lists(ledger: Ledger, known_ties: [Tie], today: Date) -> Lists {
  // A donor is never listed for a reminder while a receipt that might be theirs awaits a verdict.
  claim every it in result.to_remind { is_clear(donor_of(it.pledge, ledger, known_ties), ledger) }

  // That includes every receipt that the queue shows beside one of their promises.
  claim every it in result.to_remind { is_beside_none(it.pledge.terms.donor, ledger, known_ties) }

  // Whatever the clues say, that covers a receipt in their own name or in one that's tied to it.
  claim every it in result.to_remind {
    only_strangers_wait(it.pledge.terms.donor, ledger, known_ties)
  }

  // Nobody is asked for nothing, or for more than they owe.
  claim every it in result.to_remind { 0 < it.amount <= ledger.pledges[it.id].outstanding() }

  // No overdue promise is left out, and none is held back without a receipt that might be theirs.
  claim every id, pledge in ledger.pledges {
    if pledge.overdue(today) > 0 {
      result.to_remind.any(it => it.id == id) or result.on_hold.any(it => it.id == id)
    }
  }

  claim every it in result.on_hold {
    not is_clear(donor_of(it.pledge, ledger, known_ties), ledger)
  }

  all = overdue(ledger, known_ties, today).sorted_by(it => -it.amount.units)
  Lists {
    to_remind: all.filter(it => it.held_by.is_empty()),
    on_hold: all.filter(it => not it.held_by.is_empty()),
  }
}

spec fn Donor.goes_by(self, payer: Name) -> Bool {
  payer.key == @name.key or @connections.any(it => it.name.key == payer.key)
}

spec fn only_strangers_wait(donor: Name, ledger: Ledger, known_ties: [Tie]) -> Bool {
  every _, entry in ledger.entries {
    if entry.is_waiting() { are_strangers(entry.receipt.payer, donor, known_ties) }
  }
}

spec fn are_strangers(a: Name, b: Name, known_ties: [Tie]) -> Bool {
  a.key != b.key and every tie in known_ties {
    (tie.payer.key, tie.donor.key) != (a.key, b.key)
      and (tie.payer.key, tie.donor.key) != (b.key, a.key)
  }
}
