// The payouts with their items, and what they say of their payers.
import ./ledger { Ledger }
import ./might_be
import ./money { Money }
import ./names { Name }
import ./receipt { Entry, Receipt, ReceiptId }
import ./ties { Tie }

pub data Itemized { key id: ReceiptId, whole: Receipt, fees: Money, items: List<Entry> }

pub fn Itemized.waiting(self) -> Int { @items.count(it => it.is_waiting()) }

// Those that have items waiting come first, and then the latest.
pub fn list(ledger: Ledger) -> List<Itemized> {
  var items = Map<ReceiptId, List<Entry>>()
  for _, entry in ledger.entries {
    if entry.payout is some(id) { items.get_or_insert(id, []).push(entry) }
  }

  all = ledger.payouts.map((id, it) => Itemized {
    id,
    whole: it.entry.receipt,
    fees: it.fees,
    items: items[id],
  })

  all.sorted_by(it => (it.waiting() == 0, -it.whole.date.day_number(), -Int(it.id)))
}

// The payers who have a payout with someone else's money in it, under all their names.
pub fn go_betweens(ledger: Ledger, known_ties: [Tie]) -> List<Name> {
  claim has_go_betweens(result, ledger, known_ties)

  var found = List<Name>()
  for _, entry in ledger.entries {
    payer = ledger.payout_of(entry)?.payer else continue
    if not found.has(payer) and not ties.are_one_payer(known_ties, payer, entry.receipt.payer) {
      found += ties.all_names(known_ties, payer)
        + ties.all_names(known_ties, payer.without_references())
      prove found.has(payer)
    }
  }

  found
}

pub spec fn has_go_betweens(payers: [Name], ledger: Ledger, known_ties: [Tie]) -> Bool {
  every _, item in ledger.entries {
    if might_be.passed_on_by(item, ledger, known_ties) is some(payer) { payers.has(payer) }
  }
}

// Whether this may be a go-between's next payout, and so might be anyone's.
pub fn might_be_next(entry: Entry, payers: [Name]) -> Bool {
  claim if might_be.from_one_of(entry, payers) { result }

  payer = entry.receipt.payer
  not entry.is_item() and payers.any(it => {
    payer.pays_as(it) or payer.without_references().pays_as(it.without_references())
  })
}
