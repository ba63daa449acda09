import ./helpers { check_from, name, terms }

test "a part takes what's left, up to what its pledge owes" {
  var ledger = Ledger()
  (ann, bo) = (ledger.add_pledge(terms("Ann Lee", 60)), ledger.add_pledge(terms("Bo Wu", 500)))
  arrived = check_from("Ann Lee", 100)

  var draft = only(:pledge(ann), arrived, ledger)
  expect draft.left_over(arrived) == 40 and draft.stamp(arrived) == :split
  draft.add(:pledge(bo), arrived, ledger)
  draft.add(:pledge(bo), arrived, ledger)
  expect draft.verdict() == helpers.paying([(ann, 60), (bo, 40)])
  expect draft.problem(arrived, ledger) is none
  draft.add(:match_for(name("Cy Fox")), arrived, ledger)
  expect draft.problem(arrived, ledger) == :unreadable_amount

  expect only(:pledge(bo), arrived, ledger).stamp(arrived) == :old_promise
  expect only(:match_for(name("Cy Fox")), arrived, ledger).stamp(arrived) == :employer_match
  expect Draft {}.stamp(arrived) == :new_gift
}

test "a draft has a problem just when the ledger would refuse it" (parts: List<(u8, u8)>) {
  var ledger = Ledger()
  (ann, bo) = (ledger.add_pledge(terms("Ann Lee", 1)), ledger.add_pledge(terms("Bo Wu", 2)))
  arrived = check_from("Ann Lee", 2.50)
  id = ledger.add_receipt(arrived)

  purposes = [Purpose.pledge(ann), :pledge(bo), :pledge(PledgeId(99)), :match_for(name("Cy Fox"))]
  draft = Draft {
    parts: parts.map(((which, cents)) => Part.of(purposes[which % 4], Money.units(Int(cents) + 1))),
  }

  expect (draft.problem(arrived, ledger) is none) == (ledger.objection(id, draft.verdict()) is none)
}

test "a split makes room by cutting the first pledge back to its next installment" {
  var ledger = Ledger()
  ann = ledger.add_pledge(terms("Ann Lee", 300, installments: 3))
  bo = ledger.add_pledge(terms("Bo Wu", 500))
  arrived = check_from("Ann Lee", 180)

  var draft = only(:pledge(ann), arrived, ledger)
  draft.add(:pledge(bo), arrived, ledger)
  expect draft.parts.map(it => it.typed) == ["100", "80"]
}
