// The appeal's pledges and receipts. Other files can change them only through the methods here,
// each of which has to keep the ledger's claims true.
import time { Date }
import ./balances { is_within_receipt, paid_on, payments_of, sum_of, sum_splits, sum_toward }
import ./might_be
import ./money { Balance, Fees, Money }
import ./names { Name }
import ./pledge { Pledge, Terms }
import ./receipt { Entry, Link, Payment, Payout, PledgeId, Receipt, ReceiptId, Verdict }
import ./ties

// A payout isn't among the entries, where its items stand in for it.
pub type Ledger {
  pub readonly pledges: Map<PledgeId, Pledge> = Map(),
  pub readonly entries: Map<ReceiptId, Entry> = Map(),
  pub readonly payouts: Map<ReceiptId, Payout> = Map(),
  next_id: Int = 1,
}
  // A pledge is paid by just the receipts that are linked to it, and no link leads nowhere.
  claim every id: PledgeId {
    paid_on(@pledges, id) == @entries.values().sum(it => sum_toward(payments_of(it), id))
  }
  // So every cent that a verdict calls an old promise has come off what's outstanding.
  claim @pledges.values().sum(it => it.paid) == @entries.values().sum(it => sum_of(payments_of(it)))
  // No receipt is split into more than it holds.
  claim every _, entry in @entries { is_within_receipt(entry) }
  // A payout's items, less its fees, always equal its amount.
  claim balances.are_balanced(@payouts, @entries)
  claim every id, _ in @payouts { Int(id) < @next_id }
  claim every id, _ in @pledges { Int(id) < @next_id }
  claim every id, _ in @entries { Int(id) < @next_id }

pub type Refusal =
  | gone
  | already_decided
  | more_than_received
  | more_than_owed
  | less_than_settled
  | has_payments
  | is_item
  | unbalanced
  | items_decided

pub fn Ledger.new() -> Ledger { Ledger {} }

// Each promise is counted when it's made, and each receipt only for the part that's new.
pub fn Ledger.raised(self) -> Money {
  // The total raised always equals money received plus promises still outstanding.
  claim result == @received() + @outstanding()

  // A pledge is its paid part plus its outstanding part, and a receipt is its old part plus its
  // new.
  proof sum_splits(@pledges.values(), it => it.counted(), it => it.paid, it => it.outstanding())
  proof sum_splits(
    @entries.values(),
    it => it.received(),
    it => sum_of(payments_of(it)),
    it => it.received() - sum_of(payments_of(it)),
  )

  promised = @pledges.values().sum(pledge => pledge.counted())
  promised + @entries.values().sum(entry => entry.new_money())
}

pub fn Ledger.received(self) -> Money { @entries.values().sum(entry => entry.received()) }

pub fn Ledger.outstanding(self) -> Money { @pledges.values().sum(pledge => pledge.outstanding()) }

// The receipt that an item came in.
pub fn Ledger.payout_of(self, entry: Entry) -> Receipt? {
  @payouts.get(try entry.payout)?.entry.receipt
}

pub fn Ledger.add_pledge(edit self, terms: Terms) -> ignorable PledgeId {
  claim @raised() == old @raised() + terms.amount
  claim @pledges.get(result) == Pledge { terms } and not (old @pledges).has(result)
  claim identical(@entries, old @entries)

  id = PledgeId(@next_id)
  @pledges[id] = Pledge { terms }
  @next_id += 1
  id
}

pub fn Ledger.add_receipt(edit self, receipt: Receipt) -> ignorable ReceiptId {
  claim @raised() == old @raised()
  claim @entries.get(result) == Entry { receipt } and not (old @entries).has(result)
  claim identical(@pledges, old @pledges)

  id = ReceiptId(@next_id)
  @entries[id] = Entry { receipt }
  @next_id += 1
  id
}

// Why this verdict can't be given, or none if it can.
pub fn Ledger.objection(self, id: ReceiptId, verdict: Verdict) -> Refusal? {
  // A verdict is accepted just when it fits its receipt, and pays no pledge more than is owed.
  claim (result is none)
    == (@entries.get(id) is some(it)
      and it.verdict is none
      and is_within_receipt(Entry { ..it, verdict })
      and every payment in verdict.payments {
        @pledges.get(payment.pledge) is some(pledge)
          and sum_toward(verdict.payments, payment.pledge) <= pledge.outstanding()
      })

  entry = @entries.get(id) else return :gone
  if not entry.is_waiting() { return :already_decided }
  if verdict.on_pledges() + verdict.matched() > entry.receipt.amount { return :more_than_received }
  if not verdict.payments.all(payment => @pledges.has(payment.pledge)) { return :gone }
  if verdict.payments.any(it => verdict.toward(it.pledge) > @pledges[it.pledge].outstanding()) {
    return :more_than_owed
  }

  none
}

pub fn Ledger.decide(edit self, id: ReceiptId, verdict: Verdict) {
  claim succeeds == (old @objection(id, verdict) is none)
  claim if fails { identical(self, old self) } else { @entries.get(id)?.verdict == verdict }

  claim if succeeds {
    @received() == old @received() + (old @entries)[id].receipt.amount
  }

  // The total grows by the part that wasn't promised, however many people are to be thanked.
  claim if succeeds {
    @raised() == old @raised() + (old @entries)[id].receipt.amount - verdict.on_pledges()
  }

  if @objection(id, verdict) is some(refusal) { fail refusal }
  balances.pay(edit @pledges, verdict.payments)
  @entries[id].verdict = verdict
}

// Puts a receipt back in the queue.
pub fn Ledger.reopen(edit self, id: ReceiptId) {
  claim succeeds == ((old @entries).get(id)?.verdict is not none)
  claim if succeeds { @entries[id].is_waiting() }
  claim if succeeds { @raised() == old @raised() - (old @entries)[id].new_money() }

  // It still might be from each donor whose promise it paid, which holds their reminders.
  claim if succeeds {
    every payment in payments_of((old @entries)[id]) {
      @pledges[payment.pledge].outstanding() > 0
        and @entries[id].linked_to.has(@pledges[payment.pledge].terms.donor)
    }
  }

  claim if succeeds {
    every payment in payments_of((old @entries)[id]) {
      if ties.all_names([], @pledges[payment.pledge].terms.donor) returns _ {
        might_be.theirs_is_waiting(@pledges[payment.pledge].terms.donor, self, [])
      }
    }
  }

  verdict = copy (@entries.get(id)?.verdict else fail Refusal.gone)
  balances.take_back(edit @pledges, verdict.payments)
  @entries[id].verdict = none
  @entries[id].linked_to += verdict.payments.map(it => @pledges[it.pledge].terms.donor)
}

// The ledger as it would be if each of these links had been confirmed, and then reopened.
pub fn Ledger.with_links(self, links: [Link]) -> Ledger {
  claim identical(result.pledges, @pledges) and identical(result.payouts, @payouts)
  claim every id, entry in @entries { result.keeps(id, entry) }
  claim every link in links { result.remembers(link) }
  claim if links.is_empty() { identical(result, self) }

  var noted = copy self
  for at, link in links {
    invariant identical(noted.pledges, @pledges) and identical(noted.payouts, @payouts)
    invariant every id, entry in @entries { noted.keeps(id, entry) }
    invariant every done in links[..at] { noted.remembers(done) }

    pledge = @pledges.get(link.pledge) else continue
    if edit noted.entries.get(link.receipt) is some(entry) {
      entry.linked_to.push(pledge.terms.donor)
    }
  }

  noted
}

spec fn Ledger.keeps(self, id: ReceiptId, was: Entry) -> Bool {
  @entries.get(id) is some(entry)
    and entry.receipt == was.receipt
    and entry.verdict == was.verdict
    and entry.payout == was.payout
    and entry.in_items == was.in_items
    and entry.kept_beside == was.kept_beside
    and every name in was.linked_to { entry.linked_to.has(name) }
}

spec fn Ledger.remembers(self, link: Link) -> Bool {
  if @entries.get(link.receipt) is some(entry) and @pledges.get(link.pledge) is some(pledge) {
    entry.linked_to.has(pledge.terms.donor)
  } else {
    true
  }
}

// Corrects a receipt that's still waiting. An item has to keep its amount.
pub fn Ledger.revise_receipt(edit self, id: ReceiptId, receipt: Receipt) {
  claim succeeds
    == ((old @entries).get(id) is some(was)
      and was.verdict is none
      and (was.payout is none or was.receipt.amount == receipt.amount))
  claim if fails {
    identical(self, old self)
  } else {
    @entries[id] == Entry { ..(old @entries)[id], receipt }
  }

  claim identical(@pledges, old @pledges)
  claim @raised() == old @raised()

  @expect_waiting(id)
  if receipt.amount != @entries[id].receipt.amount { @expect_whole(id) }
  @entries[id].receipt = receipt
}

pub fn Ledger.remove_receipt(edit self, id: ReceiptId) {
  claim succeeds
    == ((old @entries).get(id) is some(was) and was.verdict is none and was.payout is none)
  claim if fails { identical(self, old self) } else { not @entries.has(id) }

  // No other receipt leaves the queue with it, which would free the reminders that it holds.
  claim every other, entry in old @entries { other == id or @entries.get(other) == entry }
  claim identical(@pledges, old @pledges)
  claim @raised() == old @raised()

  @expect_waiting(id)
  @expect_whole(id)
  @entries.retain((other, _) => other != id)
}

// Makes a waiting receipt a payout, and puts its items in the queue in its place.
pub fn Ledger.itemize(edit self, id: ReceiptId, items: [Receipt], fees: Fees) {
  // It's accepted just when the items, less the fees, equal a waiting receipt that's no item
  // itself.
  claim succeeds
    == ((old @entries).get(id) is some(was)
      and was.verdict is none
      and was.payout is none
      and items.sum(it => Money(it.amount)) - fees == was.receipt.amount)
  claim if fails {
    identical(self, old self)
  } else {
    @payouts.get(id)?.entry == (old @entries).get(id) and @payouts.get(id)?.fees == fees
  }

  // Each item waits, for its full amount, and no other receipt changes.
  claim if succeeds {
    every at in 0..items.size {
      @entries.get(ReceiptId(old @next_id + at)) is some(it)
        and it.receipt == items[at]
        and it.payout == id
        and it.verdict is none
    }
  }

  claim every other, entry in old @entries { other == id or @entries.get(other) == entry }

  // The fees reduce nothing.
  claim identical(@pledges, old @pledges)
  claim @raised() == old @raised()

  @expect_waiting(id)
  @expect_whole(id)
  if items.sum(it => Money(it.amount)) - fees != @entries[id].receipt.amount {
    fail Refusal.unbalanced
  }

  prove not @payouts.has(id) and balances.items_total(@entries, id) == 0
  @payouts[id] = Payout { entry: @entries[id], fees }
  @entries.retain((other, _) => other != id)
  prove every other: ReceiptId {
    balances.items_total(@entries, other) == balances.items_total(old @entries, other)
  }

  prove balances.all_items_total(@entries) == balances.all_items_total(old @entries)
  prove balances.have_same_sums(old @entries, @entries)
  balances.add_items(edit @entries, id, items, @next_id)
  @next_id += items.size
  prove every other, _ in @payouts { @entries.get(other) is none }
  prove balances.items_total(@entries, id) == balances.before_fees(@payouts[id])
  prove balances.have_same_sums(old @entries, @entries)
}

// Makes a payout the waiting receipt that it was. It remembers who was in its items, since their
// money may well be in it still.
pub fn Ledger.put_back(edit self, id: ReceiptId) {
  claim succeeds
    == ((old @payouts).has(id)
      and every _, it in old @entries { it.payout != id or it.verdict is none })
  claim if fails {
    identical(self, old self)
  } else {
    not @payouts.has(id)
      and @entries.get(id) is some(it)
      and it == Entry { ..(old @payouts)[id].entry, in_items: it.in_items }
  }

  claim every other, entry in old @entries { entry.payout == id or @entries.get(other) == entry }
  claim identical(@pledges, old @pledges)
  claim @raised() == old @raised()

  // It might be from everyone whom its items came from, matched or were linked to.
  claim if succeeds {
    every _, item in old @entries {
      if item.payout == id {
        @entries[id].in_items is some(people) and might_be.has_people_of(people, item)
      }
    }
  }

  whole = copy (@payouts.get(id)?.entry else fail Refusal.gone)
  items = @entries.values().filter(it => it.payout == id)
  if items.any(it => not it.is_waiting()) { fail Refusal.items_decided }

  @payouts.retain((other, _) => other != id)
  prove @payouts.values().sum(balances.before_fees)
    == (old @payouts).values().sum(balances.before_fees) - balances.before_fees((old @payouts)[id])
  balances.remove_items(edit @entries, id)
  prove not @entries.has(id)
  prove balances.all_items_total(@entries) == @payouts.values().sum(balances.before_fees)
  @entries[id] = Entry { ..whole, in_items: people_in(items) }
  prove balances.have_same_sums(old @entries, @entries)
}

// Everyone whom the items came from, matched, were linked to or were kept beside.
fn people_in(items: [Entry]) -> List<Name> {
  claim every item in items { might_be.has_people_of(result, item) }

  employees = items.filter_map(it => it.receipt.memo.employee)
  remembered = items.flat_map(it => it.linked_to + (it.kept_beside else []))
  names.without_repeats(items.map(it => it.receipt.payer) + employees + remembered)
}

fn Ledger.expect_whole(self, id: ReceiptId) {
  if @entries.get(id)?.is_item() == true { fail Refusal.is_item }
}

fn Ledger.expect_waiting(self, id: ReceiptId) {
  entry = @entries.get(id) else fail Refusal.gone
  if not entry.is_waiting() { fail Refusal.already_decided }
}

pub fn Ledger.revise_pledge(edit self, id: PledgeId, terms: Terms) {
  claim succeeds
    == ((old @pledges).get(id) is some(was) and terms.amount >= was.paid + was.written_off)
  claim if fails { identical(self, old self) } else { @pledges[id].terms == terms }
  claim identical(@entries, old @entries)

  // The total moves by just the change in what's promised.
  claim if succeeds {
    @raised() == old @raised() + terms.amount - (old @pledges)[id].terms.amount
  }

  edit pledge = @pledges.get(id) else fail Refusal.gone
  if terms.amount < pledge.paid + pledge.written_off { fail Refusal.less_than_settled }
  pledge.terms = terms
}

// Keeps each receipt beside a donor whose name has been corrected, if it's one of those `holding`
// their reminders or it remembers them.
pub fn Ledger.follow_correction(edit self, was: Name, now: Name, holding: [ReceiptId]) {
  claim identical(@pledges, old @pledges)
  claim @raised() == old @raised()
  claim balances.have_same_sums(old @entries, @entries)

  // No verdict changes, and a receipt that held them is beside both their names.
  claim every id, entry in old @entries { @has_followed(id, entry, was, now, holding) }

  ids = @entries.keys()
  for at, id in ids {
    invariant every other, entry in old @entries {
      if ids[..at].has(other) {
        @has_followed(other, entry, was, now, holding)
      } else {
        @entries.get(other) == entry
      }
    }

    @entries[id].follow_correction(was, now, holding.has(id))
  }

  for id in @payouts.keys() { @payouts[id].entry.follow_correction(was, now, false) }
}

spec fn Ledger.has_followed(
  self,
  id: ReceiptId,
  before: Entry,
  was: Name,
  now: Name,
  holding: [ReceiptId],
) -> Bool {
  @entries.get(id) is some(entry)
    and entry.receipt == before.receipt
    and entry.verdict == before.verdict
    and (if holding.has(id) {
      might_be.was_kept_beside(entry, was) and might_be.was_kept_beside(entry, now)
    })
}

pub fn Ledger.remove_pledge(edit self, id: PledgeId) {
  claim succeeds == ((old @pledges).get(id) is some(was) and was.paid == 0)
  claim if fails { identical(self, old self) } else { not @pledges.has(id) }
  claim identical(@entries, old @entries)

  // What was written off has left the total already, and doesn't leave it twice.
  claim if succeeds {
    @raised() == old @raised() - (old @pledges)[id].outstanding()
  }

  pledge = @pledges.get(id) else fail Refusal.gone
  if pledge.paid > 0 { fail Refusal.has_payments }
  @pledges.retain((other, _) => other != id)
  prove @pledges.values().sum(it => it.counted())
    == (old @pledges).values().sum(it => it.counted()) - (old @pledges)[id].counted()
}

// Gives up on the rest of a pledge, which takes it out of the total.
pub fn Ledger.write_off(edit self, id: PledgeId) {
  claim succeeds == (old @pledges).has(id)
  claim if fails { identical(self, old self) } else { @pledges[id].outstanding() == 0 }
  claim identical(@entries, old @entries)
  claim if succeeds {
    @raised() == old @raised() - (old @pledges)[id].outstanding()
  }

  edit pledge = @pledges.get(id) else fail Refusal.gone
  pledge.written_off = pledge.terms.amount - pledge.paid
}

pub fn Ledger.reinstate(edit self, id: PledgeId) {
  claim succeeds == (old @pledges).has(id)
  claim if fails { identical(self, old self) } else { @pledges[id].written_off == 0 }
  claim identical(@entries, old @entries)
  claim if succeeds { @raised() == old @raised() + (old @pledges)[id].written_off }

  edit pledge = @pledges.get(id) else fail Refusal.gone
  pledge.written_off = 0
}

pub fn Ledger.note_reminder(edit self, id: PledgeId, day: Date) {
  claim succeeds == (old @pledges).has(id)
  claim if succeeds {
    @pledges[id] == Pledge { ..(old @pledges)[id], reminded_on: day }
  }

  claim identical(@entries, old @entries)
  claim @raised() == old @raised() and @outstanding() == old @outstanding()

  edit pledge = @pledges.get(id) else fail Refusal.gone
  pledge.reminded_on = day
}

pub fn Ledger.set_thanked(edit self, id: ReceiptId, name: Name, is_thanked: Bool) {
  claim succeeds == (old @entries).has(id)
  claim if succeeds { @entries[id].has_thanked(name) == is_thanked }

  // Thanking someone never changes the total, or either of its parts.
  claim @raised() == old @raised()
  claim identical(@pledges, old @pledges)

  edit entry = @entries.get(id) else fail Refusal.gone
  entry.thanked.retain(other => other.key != name.key)
  if is_thanked { entry.thanked.push(name) }
}

// What's paid on each pledge isn't saved. Loading works it out by giving each verdict again, so a
// file that breaks the ledger's rules is turned away. `payouts` is left out if there are none.
pub data Saved {
  pledges: List<SavedPledge>,
  entries: List<SavedEntry>,
  payouts: List<SavedPayout>?,
  next_id: Int,
}

pub data SavedPledge { id: PledgeId, terms: Terms, written_off: Balance, reminded_on: Date? }
pub data SavedEntry { id: ReceiptId, entry: Entry }
pub data SavedPayout { id: ReceiptId, payout: Payout }

pub Ledger is StandIn {
  fn stand_in(self) -> Saved {
    pledges = @pledges.map((id, it) => SavedPledge {
      id,
      terms: it.terms,
      written_off: it.written_off,
      reminded_on: it.reminded_on,
    })

    payouts = @payouts.map((id, payout) => SavedPayout { id, payout })
    Saved {
      pledges,
      entries: @entries.map((id, entry) => SavedEntry { id, entry }),
      payouts: if payouts.is_empty() { none } else { payouts },
      next_id: @next_id,
    }
  }

  fn from_stand_in(take saved: Saved) -> Ledger? {
    var ledger = try load_receipts(saved)
    for pledge in saved.pledges {
      if not ledger.load_pledge(pledge) { return none }
    }

    for it in saved.entries {
      if it.entry.verdict is some(verdict) {
        ledger.decide(it.id, verdict) catch _ { return none }
      }
    }

    ledger
  }
}

fn Ledger.load_pledge(edit self, saved: SavedPledge) -> Bool {
  if Int(saved.id) >= @next_id or @pledges.has(saved.id) { return false }
  if saved.written_off > saved.terms.amount { return false }
  @pledges[saved.id] = Pledge {
    terms: saved.terms,
    written_off: saved.written_off,
    reminded_on: saved.reminded_on,
  }

  true
}

// The receipts are loaded together, and all waiting, since a payout balances only with all its
// items.
fn load_receipts(saved: Saved) -> Ledger? {
  var entries = Map<ReceiptId, Entry>(), payouts = Map<ReceiptId, Payout>()
  for it in saved.entries {
    if Int(it.id) >= saved.next_id or entries.has(it.id) { return none }
    entries[it.id] = Entry { ..it.entry, verdict: none }
  }

  for it in saved.payouts else [] {
    if Int(it.id) >= saved.next_id or payouts.has(it.id) { return none }
    payouts[it.id] = it.payout
  }

  if not balances.do_balance(payouts, entries) { return none }
  Ledger { entries, payouts, next_id: saved.next_id }
}
