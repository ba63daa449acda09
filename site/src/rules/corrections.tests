// Correcting a name on a pledge mustn't end any hold.
import json
import ./book { Book }
import ./helpers { book_of, check_from, name, paying, terms, tie, to_match }
import ./officer { held }
import ./pledge { Terms }
import ./receipt { PledgeId, ReceiptId, Verdict }

// The first two promises are Bo's, and Acme's is to match Di Fox.
fn example() -> Book {
  promised_match = to_match("Acme", 90, "Di Fox")
  book_of(
    [terms("Bo Park", 1000), terms("Bo Park", 500), promised_match, terms("Cy Wu", 70)],
    [tie("Tom Reyes", :spouse, "Bo Park"), tie("Gus Pike", :other_name, "Bo Park")],
  )
}

const new_names: List<Text> = ["Robert Park", "Nan Moss", "Bo Park", "B. Park", "李明"]

// Which promise is corrected, and to which name.
type Corrections = List<(Bool, u8)> where 1 <= it.size <= 3

fn correct(edit kept: Book, corrections: Corrections) {
  for (is_first, to) in corrections {
    id = PledgeId(if is_first { 1 } else { 2 })
    donor = name(new_names[to % new_names.size])
    kept.revise_pledge(id, Terms { ..kept.ledger.pledges[id].terms, donor })
  }

  kept = json.decode<Book>(json.encode(kept))
}

fn expect_held_until_decided(take kept: Book, id: ReceiptId) {
  expect held(kept) == [1, 2]
  expect officer.suggested(kept, check_from("Harbor Bank", 8)).reason == :no_clues
  kept.ledger.decide(id, Verdict {})
  expect held(kept).is_empty()
}

test "a waiting receipt goes on holding a donor whose name is corrected, whatever its clue was" (
  corrections: Corrections,
) {
  for arrived in [
    check_from("Bo Park", 7),
    check_from("Tom Reyes", 7),
    check_from("Gus Pike", 7),
    check_from("Harbor Bank", 7, memo: "BOPARKPLEDGE"),
    check_from("Harbor Bank", 500),
    check_from("Harbor Bank", 1500),
  ] {
    var kept = example()
    id = kept.ledger.add_receipt(arrived)
    correct(edit kept, corrections)
    expect_held_until_decided(kept, id)
  }
}

// Where the receipt, or the promises, are while the name is corrected.
type Meanwhile = waiting | called_new | itemized | written_off

test "a receipt that was linked, or had them in its items, holds them whenever it's waiting again" (
  corrections: Corrections,
  was_linked: Bool,
  meanwhile: Meanwhile,
) {
  var kept = example()
  id = kept.ledger.add_receipt(check_from("Harbor Bank", 7))
  if was_linked or meanwhile == :itemized {
    kept.ledger.decide(id, paying([(PledgeId(1), 7)]))
    kept.ledger.reopen(id)
  } else {
    kept.ledger.itemize(id, [check_from("Bo Park", 7)], 0)
    kept.ledger.put_back(id)
  }

  his = [PledgeId(1), PledgeId(2)]
  match meanwhile {
    :waiting => {}
    :called_new => kept.ledger.decide(id, Verdict {})
    :itemized => kept.ledger.itemize(id, [check_from("Zed Young", 7)], 0)
    :written_off => for it in his { kept.ledger.write_off(it) }
  }

  correct(edit kept, corrections)
  match meanwhile {
    :waiting => {}
    :called_new => kept.ledger.reopen(id)
    :itemized => kept.ledger.put_back(id)
    :written_off => for it in his { kept.ledger.reinstate(it) }
  }

  expect_held_until_decided(kept, id)
}

test "an item's hold outlasts a correction, and then its payout's being put back together" (
  corrections: Corrections,
) {
  var kept = example()
  id = kept.ledger.add_receipt(check_from("Harbor Bank", 7))
  kept.ledger.itemize(id, [check_from("Bo Park", 7)], 0)
  correct(edit kept, corrections)
  kept.ledger.put_back(id)
  expect_held_until_decided(kept, id)
}

test "correcting the employee of a promised match doesn't end the employer's hold" {
  var kept = example()
  kept.ledger.add_receipt(check_from("Harbor Bank", 7, memo: "Match for Di Fox"))
  kept.revise_pledge(PledgeId(3), to_match("Acme", 90, "Diana Fox"))
  expect held(kept) == [3]
}
