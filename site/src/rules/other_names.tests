// An appeal in which a donor goes by several noted names has to come out as it would if she had
// only one.
import ./book { Book }
import ./helpers { book_of, check_from, match_from, name, paying, terms, tie, to_match }
import ./money { Amount, Money }
import ./officer { confirm_as_suggested, held, held_by, suggested, to_thank }
import ./pledge { Terms }
import ./receipt { PledgeId, Receipt }
import ./matching
import ./words { words_in }

const her_names: List<Text> = ["Ann Lee", "Ann Smith", "Nan Moss"]
const one_name: List<Text> = ["Ann Lee", "Ann Lee", "Ann Lee"]

type Which = Int where 0 <= it <= 2
type Hundreds = Int where 1 <= it <= 4

// Her own promises, and Northwind's to match her. The rest say which name each thing is under.
data Drawn {
  own: List<(Which, Hundreds)>,
  matched: (Which, Hundreds)?,
  gift: Which,
  married_as: Which,
  employed_as: List<Which>,
} where own.size <= 3 and employed_as.size <= 2

fn dollars(hundreds: Int) -> Amount { Money.units(hundreds * 10_000) }

fn Drawn.appeal(self, names: [Text]) -> Book {
  var made = book_of(
    [],
    [
      tie("Ann Smith", :other_name, "Ann Lee"),
      tie("Nan Moss", :other_name, "Ann Smith"),
      tie("Tom Reyes", :spouse, names[@married_as]),
    ],
  )

  for (which, hundreds) in @own {
    made.ledger.add_pledge(terms(names[which], dollars(hundreds)))
  }

  if @matched is some((which, hundreds)) {
    promise = terms("Northwind Labs", dollars(hundreds))
    made.ledger.add_pledge(Terms { ..promise, matching: name(names[which]) })
  }

  for which in @employed_as { made.add_tie(tie("Northwind Labs", :employer, names[which])) }
  made.ledger.add_pledge(terms("Bo Park", 77))
  gift = made.ledger.add_receipt(check_from(names[@gift], 200))
  made.ledger.decide(gift, receipt.Verdict { to_thank: [name(names[@gift])] })
  made
}

fn arrivals(her: Str, amount: Amount) -> List<Receipt> {
  [
    check_from(her, amount),
    check_from("Tom Reyes", amount),
    check_from("Harbor Bank", amount),
    check_from("Harbor Bank", amount, memo: "From {her}"),
    check_from("Harbor Bank", amount, memo: "Match for {her}"),
    check_from("Northwind Labs", amount),
    check_from("Northwind Labs", amount, memo: "Match for {her}"),
    match_from("Northwind Labs", amount, her),
  ]
}

test "whatever holds her under one name holds her under several" (drawn: Drawn, which: Which) {
  (several, one) = (drawn.appeal(her_names), drawn.appeal(one_name))
  all_owed = dollars(max(drawn.own.sum(it => it.1), 1))
  for amount in [Amount(7), 100, all_owed] {
    for at, arrived in arrivals(her_names[which], amount) {
      holds = held_by(several, arrived)
      expect held_by(one, arrivals("Ann Lee", amount)[at]).all(it => holds.has(it))
      expect not holds.has(several.ledger.pledges.size)
    }
  }

  // One word of any of her names is enough, though no promise is under it.
  [first, last] = words_in(her_names[which]) else panic("each name has two words")
  for arrived in [check_from("{first} Pike", 7), check_from("Harbor", 7, memo: "Mrs {last}")] {
    expect held_by(several, arrived) == held_by(one, check_from("Harbor", 7, memo: "Mrs Lee"))
  }
}

test "a receipt that paid her under one name holds the others, though that promise is gone" {
  (linked, other) = (each(her_names), each(her_names))
  var kept = book_of(
    [terms(linked, 300), terms(other, 500)],
    [tie("Ann Smith", :other_name, "Ann Lee"), tie("Nan Moss", :other_name, "Ann Smith")],
  )

  id = kept.ledger.add_receipt(check_from("Harbor Bank", 7))
  kept.ledger.decide(id, paying([(PledgeId(1), 7)]))
  kept.ledger.reopen(id)
  kept.ledger.remove_pledge(PledgeId(1))
  expect held(kept) == [2]
}

test "noting her other name doesn't lose the sum of the promises under one" {
  promises = [terms("Ann Lee", 100), terms("Ann Lee", 200), terms("Ann Smith", 400)]
  kept = book_of(promises, [tie("Ann Smith", :other_name, "Ann Lee")])
  expect held_by(kept, check_from("Harbor Bank", 300)) == [1, 2, 3]
  expect held_by(kept, check_from("Harbor Bank", 500)) == []
}

test "as much is new, and as much is a match, under several names as under one" (
  drawn: Drawn,
  which: Which,
  hundreds: Hundreds,
) {
  for at, arrived in arrivals(her_names[which], dollars(hundreds)) {
    found = suggested(drawn.appeal(her_names), arrived).verdict
    expected = suggested(drawn.appeal(one_name), arrivals("Ann Lee", dollars(hundreds))[at]).verdict
    expect (found.on_pledges(), found.matched()) == (expected.on_pledges(), expected.matched())
  }
}

fn cards_after(take kept: Book, arrived: Receipt) -> List<Text> {
  confirm_as_suggested(edit kept, arrived)
  to_thank(kept).map(person => {
    parts = person.gifts.map(it => "{it.role.name} with {it.others.size}")
    "{person.name.text}: {parts.join(", ")}"
  })
}

test "the same people are thanked for the same things under several names as under one" (
  drawn: Drawn,
  which: Which,
  hundreds: Hundreds,
) {
  for at, arrived in arrivals(her_names[which], dollars(hundreds)) {
    expect cards_after(drawn.appeal(her_names), arrived)
      == cards_after(drawn.appeal(one_name), arrivals("Ann Lee", dollars(hundreds))[at])
  }
}

test "an imported pledge may be one that's there under her other name" {
  kept = book_of([terms("Ann Lee", 100)], [tie("Ann Smith", :other_name, "Ann Lee")])
  expect kept.has_pledge_like(terms("Ann Smith", 100))
  expect not kept.has_pledge_like(terms("Amy Smith", 100))
}

test "a memo that has an employer's other name settles whose promised match it is" {
  promises = ["Heron Works", "Acme"].map(it => to_match(it, 300, "Ann Lee"))
  kept = book_of(promises, [tie("ACM Benefits", :other_name, "Acme")])
  arrived = check_from("Harbor Bank", 290, memo: "ACM Benefits match for Ann Lee")
  expect suggested(kept, arrived).verdict == paying([(PledgeId(2), 290)])
}

test "an employee who's noted under both her names is offered once, with all that she's given" {
  var kept = book_of(
    [],
    [
      tie("Ann Smith", :other_name, "Ann Lee"),
      tie("Acme", :employer, "Ann Lee"),
      tie("Acme", :employer, "Ann Smith"),
    ],
  )

  confirm_as_suggested(edit kept, check_from("Ann Lee", 30))
  confirm_as_suggested(edit kept, check_from("Ann Smith", 40))
  found = matching.employees(check_from("Acme", 70), kept.ledger, kept.ties)
  expect found.map(it => (it.name.text, it.unmatched)) == [("Ann Lee", 70)]
}
