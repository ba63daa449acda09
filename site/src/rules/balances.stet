// Moves payments on and off pledges, and items in and out of the queue. It also defines the sums
// that the ledger's claims are stated in. Those are written apart from the code's own sums, so that
// one slip can't change both.
import ./money { Money }
import ./pledge { Pledge }
import ./receipt { Entry, Match, Payment, Payout, PledgeId, Receipt, ReceiptId }

pub fn pay(edit pledges: Map<PledgeId, Pledge>, payments: [Payment]) {
  claim differ_by(old pledges, pledges, payments)

  for at, payment in payments {
    invariant differ_by(old pledges, pledges, payments[..at])

    pledges[payment.pledge].paid += payment.amount
  }
}

pub fn take_back(edit pledges: Map<PledgeId, Pledge>, payments: [Payment]) {
  claim differ_by(pledges, old pledges, payments)
  claim every payment in payments { is_open(pledges, payment.pledge) }

  for at, payment in payments {
    invariant differ_by(pledges, old pledges, payments[..at])
    invariant every done in payments[..at] { is_open(pledges, done.pledge) }

    pledges[payment.pledge].paid -= payment.amount
  }
}

// The items wait under new ids, from `first_id` on.
pub fn add_items(
  edit entries: Map<ReceiptId, Entry>,
  payout: ReceiptId,
  items: [Receipt],
  first_id: Int,
) {
  proved require every id, _ in entries { Int(id) < first_id }
  claim has_added(old entries, entries, payout, items, first_id)

  for at, receipt in items {
    invariant has_added(old entries, entries, payout, items[..at], first_id)

    entries[ReceiptId(first_id + at)] = Entry { receipt, payout }
  }
}

pub spec fn has_added(
  before: Map<ReceiptId, Entry>,
  after: Map<ReceiptId, Entry>,
  payout: ReceiptId,
  items: [Receipt],
  first_id: Int,
) -> Bool {
  added = items.sum(it => Money(it.amount))
  have_same_sums(before, after)
    and all_items_total(after) == all_items_total(before) + added
    and (every id: ReceiptId {
      items_total(after, id) == items_total(before, id) + if id == payout { added } else { 0 }
    })
    and every id: ReceiptId {
      if first_id <= Int(id) < first_id + items.size {
        after.get(id) is some(it)
          and it.receipt == items[Int(id) - first_id]
          and it.payout == payout
          and it.verdict is none
      } else {
        after.get(id) == before.get(id)
      }
    }
}

pub fn remove_items(edit entries: Map<ReceiptId, Entry>, payout: ReceiptId) {
  proved require every _, it in entries { it.payout != payout or it.verdict is none }
  claim have_same_sums(old entries, entries)
  claim all_items_total(entries) == all_items_total(old entries) - items_total(old entries, payout)
  claim every id: ReceiptId {
    id == payout or items_total(entries, id) == items_total(old entries, id)
  }

  claim every id, it in old entries { it.payout == payout or entries.get(id) == it }
  claim every id, it in entries { it.payout != payout and (old entries).get(id) == it }

  entries.retain((_, it) => it.payout != payout)
}

pub fn do_balance(payouts: Map<ReceiptId, Payout>, entries: Map<ReceiptId, Entry>) -> Bool {
  claim result == are_balanced(payouts, entries)

  all = entries.values()
  for id, payout in payouts {
    total = all.sum(it => if it.payout == id { Money(it.receipt.amount) } else { 0 })
    if entries.has(id) or total - payout.fees != payout.entry.receipt.amount { return false }
  }

  if entries.any((_, it) => it.payout is some(id) and not payouts.has(id)) { return false }
  in_all = all.sum(it => if it.is_item() { Money(it.receipt.amount) } else { 0 })
  in_all == payouts.values().sum(it => it.entry.receipt.amount + it.fees)
}

// The same pledges, counting for the same amount, but with these payments made on them.
pub spec fn differ_by(
  before: Map<PledgeId, Pledge>,
  after: Map<PledgeId, Pledge>,
  payments: [Payment],
) -> Bool {
  (every id: PledgeId { after.has(id) == before.has(id) })
    and (every id: PledgeId {
      paid_on(after, id) == paid_on(before, id) + sum_toward(payments, id)
    })
    and after.values().sum(it => it.paid) == before.values().sum(it => it.paid) + sum_of(payments)
    and after.values().sum(it => it.counted()) == before.values().sum(it => it.counted())
}

pub proof fn sum_splits<T: Exact>(
  items: [T],
  whole: fn(T) -> Money,
  part: fn(T) -> Money,
  rest: fn(T) -> Money,
) {
  require every item in items { whole(item) == part(item) + rest(item) }
  claim items.sum(whole) == items.sum(part) + items.sum(rest)

  if items.size > 0 { sum_splits(items[..items.size - 1], whole, part, rest) }
}

pub spec fn paid_on(pledges: Map<PledgeId, Pledge>, id: PledgeId) -> Money {
  if pledges.get(id) is some(pledge) { pledge.paid } else { 0 }
}

spec fn is_open(pledges: Map<PledgeId, Pledge>, id: PledgeId) -> Bool {
  pledges.get(id) is some(pledge) and pledge.outstanding() > 0
}

pub spec fn payments_of(entry: Entry) -> [Payment] {
  if entry.verdict is some(verdict) { verdict.payments } else { [] }
}

pub spec fn matches_of(entry: Entry) -> [Match] {
  if entry.verdict is some(verdict) { verdict.matches } else { [] }
}

pub spec fn sum_of(payments: [Payment]) -> Money { payments.sum(payment => payment.amount) }

pub spec fn sum_toward(payments: [Payment], id: PledgeId) -> Money {
  payments.sum(payment => if payment.pledge == id { Money(payment.amount) } else { 0 })
}

// The entries' verdicts come to the same, as they do if only waiting receipts have come or gone.
pub spec fn have_same_sums(before: Map<ReceiptId, Entry>, after: Map<ReceiptId, Entry>) -> Bool {
  (every id: PledgeId {
    after.values().sum(it => sum_toward(payments_of(it), id))
      == before.values().sum(it => sum_toward(payments_of(it), id))
  })
    and after.values().sum(it => sum_of(payments_of(it)))
      == before.values().sum(it => sum_of(payments_of(it)))
    and after.values().sum(it => it.new_money()) == before.values().sum(it => it.new_money())
}

// What the items of one payout come to, or else those of them all.
pub spec fn items_total(entries: Map<ReceiptId, Entry>, id: ReceiptId) -> Money {
  entries.values().sum(it => if it.payout == id { Money(it.receipt.amount) } else { 0 })
}

pub spec fn all_items_total(entries: Map<ReceiptId, Entry>) -> Money {
  entries.values().sum(it => if it.payout is none { 0 } else { Money(it.receipt.amount) })
}

pub spec fn before_fees(payout: Payout) -> Money { payout.entry.receipt.amount + payout.fees }

// Each payout's items, less its fees, equal its amount. No item is without its payout, and no
// receipt is there both whole and itemized.
pub spec fn are_balanced(payouts: Map<ReceiptId, Payout>, entries: Map<ReceiptId, Entry>) -> Bool {
  (every id, payout in payouts {
    not entries.has(id) and items_total(entries, id) == before_fees(payout)
  })
    and (every _, entry in entries {
      if entry.payout is some(id) { payouts.has(id) }
    })
    and all_items_total(entries) == payouts.values().sum(before_fees)
}

pub spec fn is_within_receipt(entry: Entry) -> Bool {
  verdict = entry.verdict else return true
  sum_of(verdict.payments) + verdict.matches.sum(part => part.amount) <= entry.receipt.amount
}
