import ./helpers { name, check_from, paying, terms }

fn Ledger.figures(self) -> (Money, Money, Money) { (@raised(), @received(), @outstanding()) }

test "a promise is counted when it's made, and not again when it arrives" {
  var ledger = Ledger()
  pledge = ledger.add_pledge(terms("Ann Lee", 1000, installments: 4))
  check_id = ledger.add_receipt(check_from("Bo Lee", 250))
  expect ledger.figures() == (1000, 0, 1000)
  ledger.decide(check_id, paying([(pledge, 250)]))
  expect ledger.figures() == (1000, 250, 750)
  ledger.reopen(check_id)
  expect ledger.figures() == (1000, 0, 1000)
}

test "a split adds only its match and its new gift" {
  var ledger = Ledger()
  pledge = ledger.add_pledge(terms("Ann Lee", 1000))
  id = ledger.add_receipt(check_from("Acme", 700))
  matches = [receipt.Match { employee: name("Ann Lee"), amount: 200 }]
  ledger.decide(id, Verdict { ..paying([(pledge, 400)]), matches })
  expect ledger.figures() == (1300, 700, 600)
  expect ledger.entries[id].new_gift() == 100
}

test "a verdict can't spend more than arrived, overpay a pledge or be given twice" {
  var ledger = Ledger()
  pledge = ledger.add_pledge(terms("Ann Lee", 100))
  id = ledger.add_receipt(check_from("Ann Lee", 150))
  expect ledger.decide(id, paying([(pledge, 150.01)])) fails :more_than_received
  expect ledger.decide(id, paying([(pledge, 100.01)])) fails :more_than_owed
  expect ledger.decide(id, paying([(pledge, 60), (pledge, 60)])) fails :more_than_owed
  expect ledger.decide(id, paying([(PledgeId(99), 1)])) fails :gone
  ledger.decide(id, paying([(pledge, 100)]))
  expect ledger.decide(id, Verdict {}) fails :already_decided
  expect ledger.figures() == (150, 150, 0)
}
