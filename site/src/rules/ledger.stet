// The appeal's pledges and receipts. Other files can change them only through the methods here,
// each of which has to keep the ledger's claims true.
import ./money { Money }
import ./pledge { Pledge, Terms }
import ./receipt { Entry, Payment, PledgeId, Receipt, ReceiptId, Verdict }

pub type Ledger {
  pub readonly pledges: Map<PledgeId, Pledge> = Map(),
  pub readonly entries: Map<ReceiptId, Entry> = Map(),
  next_id: Int = 1,
}
  // A pledge is paid by just the receipts that are linked to it, and no link leads nowhere.
  claim every id: PledgeId {
    paid_on(@pledges, id) == @entries.values().sum(it => sum_toward(payments_of(it), id))
  }
  // So every cent that a verdict calls an old promise has come off what's outstanding.
  claim @pledges.values().sum(it => it.paid) == @entries.values().sum(it => sum_of(payments_of(it)))
  // No receipt is split into more than it holds.
  claim every _, entry in @entries { is_within_receipt(entry) }
  claim every id, _ in @pledges { Int(id) < @next_id }
  claim every id, _ in @entries { Int(id) < @next_id }

spec fn paid_on(pledges: Map<PledgeId, Pledge>, id: PledgeId) -> Money {
  if pledges.get(id) is some(pledge) { pledge.paid } else { 0 }
}

spec fn payments_of(entry: Entry) -> [Payment] {
  if entry.verdict is some(verdict) { verdict.payments } else { [] }
}

spec fn sum_of(payments: [Payment]) -> Money { payments.sum(payment => payment.amount) }

spec fn sum_toward(payments: [Payment], id: PledgeId) -> Money {
  payments.sum(payment => if payment.pledge == id { Money(payment.amount) } else { 0 })
}

spec fn is_within_receipt(entry: Entry) -> Bool {
  verdict = entry.verdict else return true
  sum_of(verdict.payments) + verdict.matches.sum(part => part.amount) <= entry.receipt.amount
}

pub type Refusal = gone | already_decided | more_than_received | more_than_owed

pub fn Ledger.new() -> Ledger { Ledger {} }

// Each promise is counted when it's made, and each receipt only for the part that's new.
pub fn Ledger.raised(self) -> Money {
  // The total raised always equals money received plus promises still outstanding.
  claim result == @received() + @outstanding()

  // A pledge is its paid part plus its outstanding part, and a receipt is its old part plus its
  // new.
  proof sum_splits(@pledges.values(), it => it.counted(), it => it.paid, it => it.outstanding())
  proof sum_splits(
    @entries.values(),
    it => it.received(),
    it => sum_of(payments_of(it)),
    it => it.received() - sum_of(payments_of(it)),
  )

  promised = @pledges.values().sum(pledge => pledge.counted())
  promised + @entries.values().sum(entry => entry.new_money())
}

pub fn Ledger.received(self) -> Money { @entries.values().sum(entry => entry.received()) }

pub fn Ledger.outstanding(self) -> Money { @pledges.values().sum(pledge => pledge.outstanding()) }

pub fn Ledger.add_pledge(edit self, terms: Terms) -> ignorable PledgeId {
  claim @raised() == old @raised() + terms.amount
  claim @pledges.get(result) == Pledge { terms } and not (old @pledges).has(result)

  id = PledgeId(@next_id)
  @pledges[id] = Pledge { terms }
  @next_id += 1
  id
}

pub fn Ledger.add_receipt(edit self, receipt: Receipt) -> ignorable ReceiptId {
  claim @raised() == old @raised()
  claim @entries.get(result) == Entry { receipt } and not (old @entries).has(result)

  id = ReceiptId(@next_id)
  @entries[id] = Entry { receipt }
  @next_id += 1
  id
}

// Why this verdict can't be given, or none if it can.
pub fn Ledger.objection(self, id: ReceiptId, verdict: Verdict) -> Refusal? {
  entry = @entries.get(id) else return :gone
  if not entry.is_waiting() { return :already_decided }
  if verdict.on_pledges() + verdict.matched() > entry.receipt.amount { return :more_than_received }
  if not verdict.payments.all(payment => @pledges.has(payment.pledge)) { return :gone }
  if verdict.payments.any(it => verdict.toward(it.pledge) > @pledges[it.pledge].outstanding()) {
    return :more_than_owed
  }

  none
}

pub fn Ledger.decide(edit self, id: ReceiptId, verdict: Verdict) {
  claim succeeds == (old @objection(id, verdict) is none)
  claim if fails { identical(self, old self) } else { @entries.get(id)?.verdict == verdict }

  // The total grows by the part that wasn't promised, however many people are to be thanked.
  claim if succeeds {
    @raised() == old @raised() + (old @entries)[id].receipt.amount - verdict.on_pledges()
  }

  if @objection(id, verdict) is some(refusal) { fail refusal }
  pay(edit @pledges, verdict.payments)
  @entries[id].verdict = verdict
}

// Puts a receipt back in the queue.
pub fn Ledger.reopen(edit self, id: ReceiptId) {
  claim if succeeds { @entries[id].is_waiting() }

  verdict = copy (@entries.get(id)?.verdict else fail Refusal.gone)
  take_back(edit @pledges, verdict.payments)
  @entries[id].verdict = none
}

fn pay(edit pledges: Map<PledgeId, Pledge>, payments: [Payment]) {
  claim differ_by(old pledges, pledges, payments)

  for at, payment in payments {
    invariant differ_by(old pledges, pledges, payments[..at])

    pledges[payment.pledge].paid += payment.amount
  }
}

fn take_back(edit pledges: Map<PledgeId, Pledge>, payments: [Payment]) {
  claim differ_by(pledges, old pledges, payments)

  for at, payment in payments {
    invariant differ_by(pledges, old pledges, payments[..at])

    pledges[payment.pledge].paid -= payment.amount
  }
}

// The same pledges, counting for the same amount, but with these payments made on them.
spec fn differ_by(
  before: Map<PledgeId, Pledge>,
  after: Map<PledgeId, Pledge>,
  payments: [Payment],
) -> Bool {
  (every id: PledgeId { after.has(id) == before.has(id) })
    and (every id: PledgeId {
      paid_on(after, id) == paid_on(before, id) + sum_toward(payments, id)
    })
    and after.values().sum(it => it.paid) == before.values().sum(it => it.paid) + sum_of(payments)
    and after.values().sum(it => it.counted()) == before.values().sum(it => it.counted())
}

proof fn sum_splits<T: Exact>(
  items: [T],
  whole: fn(T) -> Money,
  part: fn(T) -> Money,
  rest: fn(T) -> Money,
) {
  require every item in items { whole(item) == part(item) + rest(item) }
  claim items.sum(whole) == items.sum(part) + items.sum(rest)

  if items.size > 0 { sum_splits(items[..items.size - 1], whole, part, rest) }
}
