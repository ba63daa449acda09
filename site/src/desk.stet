// The receipt that's on the desk, and what might be said of it.
import ./rules/candidates
import ./rules/matching
import ./rules/queue
import ./rules/receipt { Receipt, ReceiptId }
import ./rules/suggestion { Suggestion }
import ./store

var chosen: ReceiptId? = none

pub live waiting = queue.waiting(store.ledger)
pub live position = queue.position(@waiting, @chosen, store.ledger)
pub live current: queue.Waiting? = @waiting.get(@position)
pub live open_pledges = candidates.open_pledges(store.ledger, store.ties)

pub data Reading {
  candidates: List<candidates.Candidate>,
  employees: List<matching.Employee>,
  suggestion: Suggestion,
}

pub fn read_receipt(receipt: Receipt) -> Reading {
  found = candidates.find(receipt, @open_pledges)
  employees = matching.employees(receipt, store.ledger, store.ties)
  Reading {
    candidates: found,
    employees,
    suggestion: suggestion.suggest(receipt, found, employees),
  }
}

pub fn choose(id: ReceiptId) { @chosen = id }
