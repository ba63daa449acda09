import json { Json }
import ./helpers { check_from, name, paying, terms }
import ./totals

fn Ledger.figures(self) -> (Money, Money, Money) { (@raised(), @received(), @outstanding()) }

test "a promise is counted when it's made, and not again when it arrives" {
  var ledger = Ledger()
  pledge = ledger.add_pledge(terms("Ann Lee", 1000, installments: 4))
  check_id = ledger.add_receipt(check_from("Bo Lee", 250))
  expect ledger.figures() == (1000, 0, 1000)
  ledger.decide(check_id, paying([(pledge, 250)]))
  expect ledger.figures() == (1000, 250, 750)
  ledger.reopen(check_id)
  expect ledger.figures() == (1000, 0, 1000)
}

test "a split adds only its match and its new gift" {
  var ledger = Ledger()
  pledge = ledger.add_pledge(terms("Ann Lee", 1000))
  id = ledger.add_receipt(check_from("Acme", 700))
  matches = [receipt.Match { employee: name("Ann Lee"), amount: 200 }]
  ledger.decide(id, Verdict { ..paying([(pledge, 400)]), matches })
  expect ledger.figures() == (1300, 700, 600)
  expect ledger.entries[id].new_gift() == 100
}

test "a verdict can't spend more than arrived, overpay a pledge or be given twice" {
  var ledger = Ledger()
  pledge = ledger.add_pledge(terms("Ann Lee", 100))
  id = ledger.add_receipt(check_from("Ann Lee", 150))
  expect ledger.decide(id, paying([(pledge, 150.01)])) fails :more_than_received
  expect ledger.decide(id, paying([(pledge, 100.01)])) fails :more_than_owed
  expect ledger.decide(id, paying([(pledge, 60), (pledge, 60)])) fails :more_than_owed
  expect ledger.decide(id, paying([(PledgeId(99), 1)])) fails :gone
  ledger.decide(id, paying([(pledge, 100)]))
  expect ledger.decide(id, Verdict {}) fails :already_decided
  expect ledger.figures() == (150, 150, 0)
}

test "a pledge can't shrink below what's paid, or go while receipts are linked to it" {
  var ledger = Ledger()
  pledge = ledger.add_pledge(terms("Ann Lee", 100))
  id = ledger.add_receipt(check_from("Ann Lee", 60))
  ledger.decide(id, paying([(pledge, 60)]))
  expect ledger.revise_pledge(pledge, terms("Ann Lee", 59.99)) fails :less_than_settled
  expect ledger.remove_pledge(pledge) fails :has_payments
  expect ledger.remove_receipt(id) fails :already_decided
  ledger.write_off(pledge)
  expect ledger.figures() == (60, 60, 0)
  ledger.reinstate(pledge)
  expect ledger.figures() == (100, 60, 40)
}

data Document { ledger: Ledger }
Document is Json

test "a saved ledger that overpays a pledge or repeats an id isn't loaded" {
  var ledger = Ledger()
  pledge = ledger.add_pledge(terms("Ann Lee", 100))
  id = ledger.add_receipt(check_from("Ann Lee", 60))
  ledger.decide(id, paying([(pledge, 60)]))
  _ = ledger.add_receipt(check_from("Ann Lee", 5))
  saved = json.encode(Document { ledger })
  expect json.try_decode<Document>(saved)?.ledger == ledger
  expect json.try_decode<Document>(saved.replace("100.00", "59.00")) is none
  expect json.try_decode<Document>(saved.replace(`"id":3`, `"id":2`)) is none
}

fn with_payout() -> (Ledger, ReceiptId, List<ReceiptId>) {
  var ledger = Ledger()
  ledger.add_pledge(terms("Ann Lee", 100))
  id = ledger.add_receipt(check_from("Harbor", 116.40))
  ledger.itemize(id, [check_from("Ann Lee", 100), check_from("Bo Park", 20)], 3.60)
  items = ledger.entries.keys()
  (ledger, id, items)
}

test "a payout's items take its place, and its fees leave nobody owing" {
  var (ledger, id, items) = with_payout()
  expect ledger.decide(id, Verdict {}) fails :gone
  expect totals.Totals.of(ledger).waiting == 120 and totals.Totals.of(ledger).fees == 3.60
  ledger.decide(items[0], paying([(PledgeId(1), 100)]))
  ledger.decide(items[1], Verdict {})
  expect ledger.figures() == (120, 120, 0)
}

test "only a whole receipt that's waiting is itemized, and only to the cent" {
  var (ledger, payout, items) = with_payout()
  id = ledger.add_receipt(check_from("Harbor", 97))
  gift = [check_from("Cy Wu", 100)]
  expect ledger.itemize(id, gift, 2.99) fails :unbalanced
  expect ledger.itemize(id, gift, 3.01) fails :unbalanced
  expect ledger.itemize(id, [], 0) fails :unbalanced
  expect ledger.itemize(items[0], gift, 0) fails :is_item
  expect ledger.itemize(payout, gift, 0) fails :gone
  ledger.decide(id, Verdict {})
  expect ledger.itemize(id, gift, 3) fails :already_decided
}

test "an item can be corrected, except for its amount, and can't be removed" {
  var (ledger, id, items) = with_payout()
  expect ledger.remove_receipt(items[1]) fails :is_item
  expect ledger.revise_receipt(items[1], check_from("Bo Park", 21)) fails :is_item
  ledger.revise_receipt(items[1], check_from("Cy Wu", 20))
  expect ledger.entries[items[1]] == Entry { receipt: check_from("Cy Wu", 20), payout: id }
}

test "a payout is put back together only while all its items wait" {
  var (ledger, id, items) = with_payout()
  ledger.decide(items[1], Verdict {})
  expect ledger.put_back(id) fails :items_decided
  ledger.reopen(items[1])
  ledger.put_back(id)
  expect ledger.entries.map((at, it) => (at, it.receipt)) == [(id, check_from("Harbor", 116.40))]
  expect totals.Totals.of(ledger).waiting == 116.40 and totals.Totals.of(ledger).fees == 0
  expect ledger.put_back(id) fails :gone
}

test "a saved payout that doesn't balance, or is there twice, isn't loaded" {
  saved = json.encode(Document { ledger: with_payout().0 })
  expect json.try_decode<Document>(saved)?.ledger == with_payout().0
  (was, now) = each(
    ("3.60", "3.61"),
    ("3.60", "-3.60"),
    ("20.00", "21.00"),
    (`"payout":2`, `"payout":1`),
    (`"payouts"`, `"unknown"`),
    (`"id":3`, `"id":2`),
  )

  expect saved.contains(was) and json.try_decode<Document>(saved.replace(was, now)) is none
}

// Few ids and small amounts make the steps run into each other.
type Slot = Int where 1 <= it <= 6
type Dollars = Int where 1 <= it <= 9

type Step =
  | promise(Dollars)
  | arrive(Dollars)
  | decide(Slot, List<(Slot, Dollars)>)
  | reopen(Slot)
  | revise(Slot, Dollars)
  | remove(Slot)
  | write_off(Slot)
  | reinstate(Slot)
  | remind(Slot)
  | thank(Slot)
  | itemize(Slot, Dollars)
  | put_back(Slot)

fn dollars(count: Dollars) -> money.Amount { Money.units(count * 100) }

fn Ledger.take_step(edit self, step: Step) {
  match step {
    :promise(count) => @add_pledge(terms("Ann Lee", dollars(count)))
    :arrive(count) => @add_receipt(check_from("Bo Lee", dollars(count)))
    :decide(id, parts) => {
      payments =
        parts[..min(parts.size, 2)].map(((slot, count)) => (PledgeId(slot), dollars(count)))
      @decide(ReceiptId(id), paying(payments))
    }
    :reopen(id) => @reopen(ReceiptId(id))
    :revise(id, count) if @pledges.has(PledgeId(id)) =>
      @revise_pledge(PledgeId(id), terms("Cy Wu", dollars(count)))
    :revise(id, count) => @revise_receipt(ReceiptId(id), check_from("Cy Wu", dollars(count)))
    :remove(id) if @pledges.has(PledgeId(id)) => @remove_pledge(PledgeId(id))
    :remove(id) => @remove_receipt(ReceiptId(id))
    :write_off(id) => @write_off(PledgeId(id))
    :reinstate(id) => @reinstate(PledgeId(id))
    :remind(id) => @note_reminder(PledgeId(id), helpers.day("2026-03-01"))
    :thank(id) => @set_thanked(ReceiptId(id), name("Ann Lee"), true)
    :itemize(id, count) => {
      whole = @entries.get(ReceiptId(id))?.receipt.amount else 1
      items = [check_from("Ann Lee", whole), check_from("Cy Wu", dollars(count))]
      @itemize(ReceiptId(id), items, dollars(count))
    }
    :put_back(id) => @put_back(ReceiptId(id))
  }
}

// Works out the figures from the receipts alone, without the ledger's running balances.
fn recount(ledger: Ledger) -> (Money, Money, Money) {
  var received: Money = 0, outstanding: Money = 0
  for _, pledge in ledger.pledges { outstanding += pledge.terms.amount - pledge.written_off }
  for _, entry in ledger.entries {
    verdict = entry.verdict else continue
    received += entry.receipt.amount
    for payment in verdict.payments { outstanding -= payment.amount }
  }

  (received + outstanding, received, outstanding)
}

// What the bank has, where a payout is one deposit.
fn banked(ledger: Ledger) -> Money {
  whole = ledger.entries.values().filter(it => it.payout is none)
  (whole + ledger.payouts.values().map(it => it.entry)).sum(it => Money(it.receipt.amount))
}

test "after any steps, the figures match a recount and the ledger reads back" (steps: List<Step>) {
  var ledger = Ledger()
  for step in [Step.promise(9), :promise(5), :arrive(9), :arrive(4)] + steps {
    before = copy ledger
    ledger.take_step(step) catch _ { expect ledger == before }
    expect ledger.figures() == recount(ledger)
    shown = totals.Totals.of(ledger)
    expect shown.received + shown.waiting - shown.fees == banked(ledger)
    if step is :itemize(_, _) | :put_back(_) {
      expect banked(ledger) == banked(before) and ledger.figures() == before.figures()
    }
  }

  expect json.try_decode<Document>(json.encode(Document { ledger }))?.ledger == ledger
}
