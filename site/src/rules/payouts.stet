// What the payouts so far say of their payers.
import ./ledger { Ledger }
import ./names { Name }
import ./receipt { Entry }
import ./ties { Tie }

// The payers who have a payout with someone else's money in it, under all their names.
pub fn go_betweens(ledger: Ledger, known_ties: [Tie]) -> List<Name> {
  var found = List<Name>()
  for _, entry in ledger.entries {
    payer = ledger.payout_of(entry)?.payer else continue
    if not found.has(payer) and not ties.are_one(known_ties, payer, entry.receipt.payer) {
      found += ties.all_names(known_ties, payer)
    }
  }

  found
}

// Whether this may be a go-between's next payout, and so might be anyone's.
pub fn might_be_next(entry: Entry, payers: [Name]) -> Bool {
  not entry.is_item() and payers.any(it => entry.receipt.payer.pays_as(it))
}
