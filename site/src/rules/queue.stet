// The receipts that await a verdict, oldest first.
import ./ledger { Ledger }
import ./receipt { Entry, Receipt, ReceiptId }

pub data Waiting { key id: ReceiptId, entry: Entry }

pub fn waiting(ledger: Ledger) -> List<Waiting> {
  var found = List<Waiting>()
  for id, entry in ledger.entries {
    if entry.is_waiting() { found.push(Waiting { id, entry }) }
  }

  found.sorted_by(it => place(it.id, it.entry.receipt))
}

// Where the chosen receipt is in the queue. Once it has a verdict, the one after it takes its turn.
pub fn position(queue: [Waiting], chosen: ReceiptId?, ledger: Ledger) -> Int {
  id = chosen else return 0
  entry = ledger.entries.get(id) else return 0
  queue.find_where(it => place(it.id, it.entry.receipt) >= place(id, entry.receipt)) else 0
}

// Whether another receipt has the same payer, amount and date. It may have been entered twice.
pub fn has_twin(waiting: Waiting, ledger: Ledger) -> Bool {
  is_like_another(waiting.entry.receipt, waiting.entry.payout else waiting.id, ledger)
}

// `deposit` is the receipt that this one came in. A payout's own items may well be alike, as two
// matches from one employer are.
pub fn is_like_another(receipt: Receipt, deposit: ReceiptId, ledger: Ledger) -> Bool {
  ledger.entries.any((id, it) => (it.payout else id) != deposit and it.receipt.looks_like(receipt))
    or ledger.payouts.any((id, it) => id != deposit and it.entry.receipt.looks_like(receipt))
}

fn place(id: ReceiptId, receipt: Receipt) -> (Int, Int) { (receipt.date.day_number(), Int(id)) }
