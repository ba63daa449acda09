// The receipt that's on the desk, and what might be said of it.
import ./rules/candidates
import ./rules/draft { Draft, Purpose }
import ./rules/matching
import ./rules/queue
import ./rules/receipt { Receipt, ReceiptId, Verdict }
import ./rules/suggestion { Suggestion }
import ./rules/thanks
import ./store
import ./views/show

// What the officer has made of a receipt. It's kept while they look at others, but is dropped if
// the receipt is corrected.
data Work { receipt: Receipt, draft: Draft }

var chosen: ReceiptId? = none
var unfinished = Map<ReceiptId, Work>()

pub live waiting = queue.waiting(store.ledger)
pub live position = queue.position(@waiting, @chosen, store.ledger)
pub live current: queue.Waiting? = @waiting.get(@position)
pub live open_pledges = candidates.open_pledges(store.ledger, store.ties)

pub live reading: Reading? = @current.map(it => read_receipt(it.receipt))
pub live suggested = Draft.of(@reading?.suggestion.verdict else Verdict {})
live work: Work? = @current.map(it => work_on(it))
pub live draft: Draft = @work?.draft else Draft {}

pub data Reading {
  candidates: List<candidates.Candidate>,
  employees: List<matching.Employee>,
  suggestion: Suggestion,
}

pub fn read_receipt(receipt: Receipt) -> Reading {
  found = candidates.find(receipt, @open_pledges)
  employees = matching.employees(receipt, store.ledger, store.ties)
  Reading {
    candidates: found,
    employees,
    suggestion: suggestion.suggest(receipt, found, employees),
  }
}

pub fn choose(id: ReceiptId) { @chosen = id }

fn work_on(item: queue.Waiting) -> Work {
  if @unfinished.get(item.id) is some(kept) and kept.receipt == item.receipt { return kept }
  Work { receipt: item.receipt, draft: @suggested }
}

fn change_work(make_change: fn(edit Work)) {
  id = @current?.id else return
  var changed = copy (@work else return)
  make_change(edit changed)
  @unfinished[id] = changed
}

pub fn link(purpose: Purpose) {
  change_work(it => it.draft = draft.only(purpose, it.receipt, store.ledger))
}

pub fn split_with(purpose: Purpose) {
  change_work(it => it.draft.add(purpose, it.receipt, store.ledger))
}

pub fn unlink(purpose: Purpose) { change_work(it => it.draft.remove(purpose)) }

pub fn type_amount(purpose: Purpose, typed: Str) {
  change_work(it => it.draft.set_typed(purpose, typed))
}

pub fn call_it_new() { change_work(it => it.draft = Draft {}) }

pub fn start_over() { _ = @unfinished.swap_remove(@current?.id else return) }

pub action confirm() {
  skip if running

  (id, receipt) = (@current?.id else return, copy (@current?.receipt else return))
  if @draft.problem(receipt, store.ledger) is not none { return }
  var verdict = @draft.verdict()
  verdict.to_thank = thanks.usual_names(receipt, verdict, store.ledger, store.ties)

  @chosen = id
  done = "{@draft.stamp(receipt).label}: {show.sum(receipt.amount)} from {receipt.payer.text}"
  if not store.change(done, book => book.ledger.decide(id, verdict)) { return }
  _ = @unfinished.swap_remove(id)
  Window.focus("on-desk")

  // The next receipt is now under the pointer, and mustn't get the second half of a double click.
  await sleep(500ms)
}
