// What "a receipt that might be theirs" has to include, whatever the queue shows. The reminders are
// proved against this. It's written apart from the clues, so that losing one of those fails a
// proof.
import ./ledger { Ledger }
import ./names { Name }
import ./pledge { Pledge }
import ./receipt { Entry, Memo, Receipt }
import ./ties { Tie }

// Whether any waiting receipt might be for an open promise of this donor's, under any form of any
// of their names.
pub spec fn theirs_is_waiting(donor: Name, ledger: Ledger, known_ties: [Tie]) -> Bool {
  any _, entry in ledger.entries {
    entry.verdict is none and theirs(entry, donor, ledger, known_ties)
  }
}

pub spec fn theirs(entry: Entry, donor: Name, ledger: Ledger, known_ties: [Tie]) -> Bool {
  known_as = ties.all_names(known_ties, donor)
  promises = open_promises(known_as, ledger)
  (any pledge in promises {
    for_pledge(entry, pledge, known_ties) or anyones(entry, ledger, known_ties)
  })
    or sum_across(entry.receipt, promises)
    or sum_across(entry.receipt, open_promises([donor], ledger))
}

// It isn't an item, and its payer has a payout with someone else's money in it, under this
// reference or another.
pub spec fn anyones(entry: Entry, ledger: Ledger, known_ties: [Tie]) -> Bool {
  opaque

  entry.payout is none and any _, item in ledger.entries {
    passed_on_by(item, ledger, known_ties) is some(payer)
      and is_same_payer(payer, entry.receipt.payer)
  }
}

pub spec fn from_one_of(entry: Entry, go_betweens: [Name]) -> Bool {
  entry.payout is none and any it in go_betweens { is_same_payer(it, entry.receipt.payer) }
}

spec fn is_same_payer(a: Name, b: Name) -> Bool {
  a.key == b.key or a.without_references().key == b.without_references().key
}

// Who passed this on, if it's an item of someone else's payout.
pub spec fn passed_on_by(item: Entry, ledger: Ledger, known_ties: [Tie]) -> Name? {
  payer = ledger.payouts.get(try item.payout)?.entry.receipt.payer else return none
  if ties.are_one_payer(known_ties, payer, item.receipt.payer) { none } else { payer }
}

// These include the ones under other forms of the donor's names.
pub spec fn open_promises(donor: [Name], ledger: Ledger) -> [Pledge] {
  ledger.pledges.values().filter(it => it.outstanding() > 0 and it.terms.donor.is_among(donor))
}

// The amount is all that's owed on these promises together, or all that was due or coming due on
// them.
pub spec fn sum_across(receipt: Receipt, promises: [Pledge]) -> Bool {
  receipt.amount == promises.sum(it => it.outstanding())
    or receipt.amount == promises.sum(it => it.overdue(receipt.date))
    or (receipt.date.plus_days(22) is some(later)
      and receipt.amount == promises.sum(it => it.overdue(later)))
    or (receipt.date.plus_days(31) is some(later)
      and receipt.amount == promises.sum(it => it.overdue(later)))
    or receipt.amount == promises.sum(it => it.coming_due(receipt.date))
}

pub spec fn for_pledge(entry: Entry, pledge: Pledge, known_ties: [Tie]) -> Bool {
  receipt = entry.receipt
  under_name(entry, pledge.terms.donor)
    or (any name in ties.all_names(known_ties, pledge.terms.donor) { under_name(entry, name) })
    or was_in_items(entry, pledge.terms.donor)
    or through_tie(receipt, pledge.terms.donor, known_ties)
    or promised_match(receipt, pledge)
    or expected_amount(receipt, pledge)
}

// These go for each of the donor's names.
pub spec fn under_name(entry: Entry, name: Name) -> Bool {
  from_donor(entry.receipt, name)
    or has_letters(entry.receipt, name)
    or was_linked(entry.linked_to, name)
    or was_kept_beside(entry, name)
}

// The payer has the donor's name, a word of it or no name at all, or else the memo has their name
// or their surname. Either may be spaced otherwise than the donor's name is. Or else a payout's
// report calls it a match for them.
pub spec fn from_donor(receipt: Receipt, donor: Name) -> Bool {
  opaque

  is_payer(receipt.payer, donor)
    or is_nameless(receipt.payer)
    or is_named(donor, receipt.memo)
    or has_surname(donor, receipt.memo)
    or receipt.memo.employee?.key == donor.key
}

// The payer or the memo has every letter of the name in a row, whatever comes before or after.
pub spec fn has_letters(receipt: Receipt, name: Name) -> Bool {
  opaque

  receipt.payer.letters().contains(name.letters())
    or receipt.memo.words.join("").contains(name.letters())
}

pub spec fn is_payer(payer: Name, donor: Name) -> Bool {
  has_some_of(payer, donor) or (payer.spaced_as(donor) is some(it) and has_some_of(it, donor))
}

pub spec fn has_surname(donor: Name, memo: Memo) -> Bool {
  donor.memo_words.last() is some(surname) and surname.size > 1 and is_in_memo(surname, donor, memo)
}

spec fn has_some_of(payer: Name, donor: Name) -> Bool {
  payer.key == donor.key or any word in donor.words { word.size > 1 and payer.words.has(word) }
}

pub spec fn was_linked(linked_to: [Name], donor: Name) -> Bool {
  any name in linked_to { name.key == donor.key }
}

pub spec fn was_in_items(entry: Entry, donor: Name) -> Bool {
  entry.in_items is some(people) and was_linked(people, donor)
}

pub spec fn was_kept_beside(entry: Entry, donor: Name) -> Bool {
  entry.kept_beside is some(donors) and was_linked(donors, donor)
}

pub spec fn has_people_of(people: [Name], item: Entry) -> Bool {
  was_linked(people, item.receipt.payer)
    and (if item.receipt.memo.employee is some(employee) { was_linked(people, employee) })
    and every name in item.linked_to { was_linked(people, name) }
}

spec fn is_nameless(payer: Name) -> Bool {
  payer.words.is_empty()
    or payer.words.has("anonymous")
    or payer.words.has("anon")
    or payer.words.has("unknown")
}

pub spec fn through_tie(receipt: Receipt, donor: Name, known_ties: [Tie]) -> Bool {
  any tie in known_ties {
    (tie.donor.key == donor.key and from_tied(receipt, tie.payer, tie))
      or (tie.payer.key == donor.key and from_tied(receipt, tie.donor, tie))
  }
}

// Many people share an employer, so a memo that names one says nothing about any of them.
pub spec fn from_tied(receipt: Receipt, tied: Name, tie: Tie) -> Bool {
  opaque

  is_tied_payer(receipt.payer, tied) or (tie.kind != :employer and is_named(tied, receipt.memo))
}

pub spec fn is_tied_payer(payer: Name, tied: Name) -> Bool {
  payer.key == tied.key or payer.spaced_as(tied)?.key == tied.key
}

pub spec fn promised_match(receipt: Receipt, pledge: Pledge) -> Bool {
  words = receipt.memo.words
  says_so =
    words.has("match") or words.has("matches") or words.has("matching") or words.has("matched")
  says_so and pledge.terms.matching is some(employee) and is_named(employee, receipt.memo)
}

pub spec fn expected_amount(receipt: Receipt, pledge: Pledge) -> Bool {
  owed = pledge.terms.amount - pledge.written_off - pledge.paid
  receipt.amount <= owed
    and (receipt.amount == owed
      or receipt.amount.units == pledge.terms.amount.units / pledge.terms.installments
      or receipt.amount == pledge.next_installment()?.unpaid
      or receipt.amount == pledge.overdue(receipt.date)
      or (receipt.date.plus_days(22) is some(later) and receipt.amount == pledge.overdue(later))
      or (receipt.date.plus_days(31) is some(later) and receipt.amount == pledge.overdue(later)))
}

pub spec fn is_named(name: Name, memo: Memo) -> Bool {
  opaque

  name.memo_words.size > 0 and every word in name.memo_words { is_in_memo(word, name, memo) }
}

spec fn is_in_memo(word: Text, name: Name, memo: Memo) -> Bool {
  memo.name_words.has(word) or name.respaced_in(memo.name_words).has(word)
}
