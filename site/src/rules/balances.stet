// Moves payments on and off pledges, and defines the sums that the ledger's claims are stated in.
// Those are written apart from the code's own sums, so that one slip can't change both.
import ./money { Money }
import ./pledge { Pledge }
import ./receipt { Entry, Match, Payment, Payout, PledgeId, ReceiptId }

pub fn pay(edit pledges: Map<PledgeId, Pledge>, payments: [Payment]) {
  claim differ_by(old pledges, pledges, payments)

  for at, payment in payments {
    invariant differ_by(old pledges, pledges, payments[..at])

    pledges[payment.pledge].paid += payment.amount
  }
}

pub fn take_back(edit pledges: Map<PledgeId, Pledge>, payments: [Payment]) {
  claim differ_by(pledges, old pledges, payments)
  claim every payment in payments { is_open(pledges, payment.pledge) }

  for at, payment in payments {
    invariant differ_by(pledges, old pledges, payments[..at])
    invariant every done in payments[..at] { is_open(pledges, done.pledge) }

    pledges[payment.pledge].paid -= payment.amount
  }
}

pub fn do_balance(payouts: Map<ReceiptId, Payout>, entries: Map<ReceiptId, Entry>) -> Bool {
  claim result == are_balanced(payouts, entries)

  items = entries.values().filter(it => it.is_item())
  payouts.all((id, payout) => {
    total = items.sum(it => if it.payout == id { Money(it.receipt.amount) } else { 0 })
    not entries.has(id) and total - payout.fees == payout.entry.receipt.amount
  })
    and items.all(item => item.payout is some(id) and payouts.has(id))
    and items.sum(it => Money(it.receipt.amount)) == payouts.values().sum(it => it.entry.receipt.amount + it.fees)
}

// The same pledges, counting for the same amount, but with these payments made on them.
pub spec fn differ_by(
  before: Map<PledgeId, Pledge>,
  after: Map<PledgeId, Pledge>,
  payments: [Payment],
) -> Bool {
  (every id: PledgeId { after.has(id) == before.has(id) })
    and (every id: PledgeId {
      paid_on(after, id) == paid_on(before, id) + sum_toward(payments, id)
    })
    and after.values().sum(it => it.paid) == before.values().sum(it => it.paid) + sum_of(payments)
    and after.values().sum(it => it.counted()) == before.values().sum(it => it.counted())
}

pub proof fn sum_splits<T: Exact>(
  items: [T],
  whole: fn(T) -> Money,
  part: fn(T) -> Money,
  rest: fn(T) -> Money,
) {
  require every item in items { whole(item) == part(item) + rest(item) }
  claim items.sum(whole) == items.sum(part) + items.sum(rest)

  if items.size > 0 { sum_splits(items[..items.size - 1], whole, part, rest) }
}

pub spec fn paid_on(pledges: Map<PledgeId, Pledge>, id: PledgeId) -> Money {
  if pledges.get(id) is some(pledge) { pledge.paid } else { 0 }
}

spec fn is_open(pledges: Map<PledgeId, Pledge>, id: PledgeId) -> Bool {
  pledges.get(id) is some(pledge) and pledge.outstanding() > 0
}

pub spec fn payments_of(entry: Entry) -> [Payment] {
  if entry.verdict is some(verdict) { verdict.payments } else { [] }
}

pub spec fn matches_of(entry: Entry) -> [Match] {
  if entry.verdict is some(verdict) { verdict.matches } else { [] }
}

pub spec fn sum_of(payments: [Payment]) -> Money { payments.sum(payment => payment.amount) }

pub spec fn sum_toward(payments: [Payment], id: PledgeId) -> Money {
  payments.sum(payment => if payment.pledge == id { Money(payment.amount) } else { 0 })
}

// What the items of one payout come to, or else those of them all.
pub spec fn items_total(entries: Map<ReceiptId, Entry>, id: ReceiptId) -> Money {
  entries.values().sum(it => if it.payout == id { Money(it.receipt.amount) } else { 0 })
}

pub spec fn all_items_total(entries: Map<ReceiptId, Entry>) -> Money {
  entries.values().sum(it => if it.payout is none { 0 } else { Money(it.receipt.amount) })
}

pub spec fn before_fees(payout: Payout) -> Money { payout.entry.receipt.amount + payout.fees }

// Each payout's items, less its fees, equal its amount. No item is without its payout, and no
// receipt is there both whole and itemized.
pub spec fn are_balanced(payouts: Map<ReceiptId, Payout>, entries: Map<ReceiptId, Entry>) -> Bool {
  (every id, payout in payouts {
    not entries.has(id) and items_total(entries, id) == before_fees(payout)
  })
    and (every _, entry in entries {
      if entry.payout is some(id) { payouts.has(id) }
    })
    and all_items_total(entries) == payouts.values().sum(before_fees)
}

pub spec fn is_within_receipt(entry: Entry) -> Bool {
  verdict = entry.verdict else return true
  sum_of(verdict.payments) + verdict.matches.sum(part => part.amount) <= entry.receipt.amount
}
