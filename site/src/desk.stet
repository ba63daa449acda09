// The receipt that's on the desk, and what might be said of it.
import ./rules/book { Book }
import ./rules/candidates
import ./rules/draft { Draft, Purpose }
import ./rules/ledger { Refusal }
import ./rules/names { Name }
import ./rules/queue
import ./rules/receipt { Link, Receipt, ReceiptId, Verdict }
import ./rules/reminders
import ./rules/report { Report }
import ./rules/suggestion { Reading }
import ./rules/ties { Kind }
import ./rules/work { Work }
import ./store
import ./views/show

var chosen: ReceiptId? = none

// Work on a receipt is kept while the officer looks at others, and once it's confirmed, so that
// Undo brings it back. It's dropped if the receipt is corrected or reopened.
var unfinished = Map<ReceiptId, Kept>()

// Until the officer sets the parts, they follow the suggestion, which a new pledge or tie can
// change.
data Kept { work: Work, has_own_parts: Bool }

pub live waiting = queue.waiting(store.ledger)
pub live position = queue.position(@waiting, @chosen, store.ledger)
pub live current: queue.Waiting? = @waiting.get(@position)
pub live open_pledges = candidates.open_pledges(store.ledger, store.ties)

pub live reading: Reading? = @current.map(it => read_receipt(it))
pub live suggested = Draft.of(@reading?.suggestion.verdict else Verdict {})
pub live work: Work? = @current.map(it => work_on(it))
pub live draft: Draft = @work?.draft else Draft {}

live links = @waiting.flat_map(it => links_for(it))
live lists = reminders.lists(store.ledger, store.ties, store.today, links: @links)
pub live overdue = @lists.overdue
pub live coming_due = @lists.coming_due

pub fn read_receipt(item: queue.Waiting) -> Reading {
  suggestion.read(item.entry, @open_pledges, store.ledger, store.ties)
}

pub fn choose(id: ReceiptId) { @chosen = id }

pub fn step(by: Int) { choose(@waiting.get(@position + by)?.id else return) }

fn kept_for(item: queue.Waiting) -> Kept? {
  kept = try @unfinished.get(item.id)
  if kept.work.receipt == item.entry.receipt { kept } else { none }
}

fn work_on(item: queue.Waiting) -> Work {
  kept = kept_for(item) else return Work { receipt: item.entry.receipt, draft: @suggested }
  if kept.has_own_parts { kept.work } else { Work { ..kept.work, draft: @suggested } }
}

fn links_for(item: queue.Waiting) -> List<Link> {
  kept = kept_for(item) else return []
  if not kept.has_own_parts { return [] }

  kept.work.draft.parts.filter_map(part => {
    if part.purpose is :pledge(pledge) { Link { receipt: item.id, pledge } } else { none }
  })
}

fn change_work(make_change: fn(edit Work), sets_parts: Bool = false) {
  item = copy (@current else return)
  var changed = work_on(item)
  make_change(edit changed)
  has_own_parts = sets_parts or kept_for(item)?.has_own_parts == true
  @unfinished[item.id] = Kept { work: changed, has_own_parts }
}

fn change_parts(make_change: fn(edit Draft, Receipt)) {
  change_work(it => make_change(edit it.draft, it.receipt), sets_parts: true)
}

pub fn link(purpose: Purpose) {
  change_parts((parts, receipt) => parts = draft.only(purpose, receipt, store.ledger))
}

pub fn split_with(purpose: Purpose) {
  change_parts((parts, receipt) => parts.add(purpose, receipt, store.ledger))
}

pub fn unlink(purpose: Purpose) { change_parts((parts, _) => parts.remove(purpose)) }

pub fn type_amount(purpose: Purpose, typed: Str) {
  change_parts((parts, _) => parts.set_typed(purpose, typed))
}

pub fn call_it_new() { change_parts((parts, _) => parts = Draft {}) }

pub fn set_thanks(people: [Name]) {
  change_work(it => it.set_thanks(people, store.ledger, store.ties))
}

pub fn set_kind(donor: Name, kind: Kind?) { change_work(it => it.set_kind(donor, kind)) }

// Takes up a purpose that the clues didn't lead to. It gets whatever is left, or else everything.
pub fn pick(purpose: Purpose) {
  left_over = @draft.left_over(@current?.entry.receipt else return)
  if left_over > 0 { split_with(purpose) } else { link(purpose) }
}

pub fn start_over() { _ = @unfinished.swap_remove(@current?.id else return) }

// Another appeal may have other promises under the same ids, so no work carries over.
pub fn replace_appeal(done: Str, replacement: Book) -> Bool {
  is_replaced = store.change(done, book => book = replacement)
  if is_replaced { @unfinished.clear() }
  is_replaced
}

pub fn reopen(id: ReceiptId, payer: Str) -> Bool {
  is_reopened = store.change("Reopened the receipt from {payer}", book => book.ledger.reopen(id))
  if is_reopened { _ = @unfinished.swap_remove(id) }
  is_reopened
}

pub fn itemize(payout: queue.Waiting, report: Report) -> Bool {
  whole = payout.entry.receipt
  is_itemized = store.change("Itemized {show.receipt(whole)}", book => {
    // Another tab may have changed it while the report was open.
    if book.ledger.entries.get(payout.id)?.receipt != whole { fail Refusal.gone }
    book.ledger.itemize(payout.id, report.items, report.fees)
  })

  if is_itemized {
    @chosen = @waiting.first_where(it => it.entry.payout == payout.id)?.id
  }

  is_itemized
}

pub fn put_back(id: ReceiptId, whole: Receipt) -> Bool {
  // A link that isn't confirmed yet goes with its item, but has to go on holding its reminder.
  half_made = @waiting.filter(it => it.entry.payout == id).flat_map(it => links_for(it))
  is_put_back = store.change("Put {show.receipt(whole)} back together", book => {
    book.ledger = book.ledger.with_links(half_made)
    book.ledger.put_back(id)
  })

  if is_put_back { choose(id) }
  is_put_back
}

pub action confirm() {
  skip if running

  id = @current?.id else return
  finished = copy (@work else return)
  if finished.draft.problem(finished.receipt, store.ledger) is not none { return }

  @chosen = id
  is_recorded = store.change(summary(finished), book => {
    new_ties = finished.new_ties(book.ledger, book.ties)
    book.ledger.decide(id, finished.verdict(book.ledger, book.ties))
    for tie in new_ties { book.add_tie(tie) }
  })

  if not is_recorded { return }
  Window.focus("on-desk")

  // The next receipt is now under the pointer, and mustn't get the second half of a double click.
  await sleep(500ms)
}

fn summary(it: Work) -> Text {
  "{it.draft.stamp(it.receipt).label}: {show.receipt(it.receipt)}"
}
