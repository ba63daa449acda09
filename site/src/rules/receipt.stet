// Money that has arrived, and the gift officer's verdict on what it is.
import ./money { Amount, Money }
import ./names { Name }
import ./pledge { Day }

pub type PledgeId = distinct Int
pub type ReceiptId = distinct Int

pub data Receipt { payer: Name, amount: Amount, date: Day, memo: Memo }

pub fn Receipt.looks_like(self, other: Receipt) -> Bool {
  @amount == other.amount and @date == other.date and @payer.is_like(other.payer)
}

// What the payer wrote. Its words are kept, since they're compared with every donor's name.
// Look for a name in `name_words`, where "Lee's" is both "lees" and "lee".
pub type Memo {
  pub readonly text: Text,
  pub readonly words: List<Text>,
  pub readonly name_words: List<Text>,
}

pub fn Memo.of(written: Str) -> Memo {
  claim every word in result.words { result.name_words.has(word) }

  words = names.words_in(written)
  Memo { text: written.trim(), words, name_words: words + names.possessors_in(written) }
}

pub Memo is StandIn {
  fn stand_in(self) -> Text { @text }

  fn from_stand_in(take text: Text) -> Memo? { Memo.of(text) }
}

// A part of a receipt that keeps a promise. It was counted when the promise was made.
pub data Payment { pledge: PledgeId, amount: Amount }

// A part of a receipt that an employer gave, unpromised, to match an employee's gift. It's the
// employer's own money, so it's new, and it pays nothing toward what the employee promised.
pub data Match { employee: Name, amount: Amount }

// Whatever the payments and the matches leave of the receipt is a new gift. The people to thank
// have no amounts beside them, so there's nothing of theirs that could be added up.
pub data Verdict {
  payments: List<Payment> = [],
  matches: List<Match> = [],
  to_thank: List<Name> = [],
}

pub fn Verdict.on_pledges(self) -> Money { @payments.sum(payment => payment.amount) }

pub fn Verdict.matched(self) -> Money { @matches.sum(part => part.amount) }

pub fn Verdict.toward(self, id: PledgeId) -> Money {
  @payments.sum(payment => if payment.pledge == id { Money(payment.amount) } else { 0 })
}

// A receipt as the ledger keeps it. `thanked` is outside the verdict, so that nobody is thanked
// again just because a verdict was reopened. `linked_to` has the donors whom the officer has linked
// it to before. They're kept by name, since a pledge may be removed and entered afresh.
pub data Entry {
  receipt: Receipt,
  verdict: Verdict? = none,
  thanked: List<Name> = [],
  linked_to: List<Name> = [],
}

// A receipt and a promise that the officer has put together, in a verdict that isn't confirmed yet.
pub data Link { receipt: ReceiptId, pledge: PledgeId }

pub fn Entry.is_waiting(self) -> Bool { @verdict is none }

// A receipt isn't counted until it has a verdict, since it may be a promise that's counted already.
pub fn Entry.received(self) -> Money {
  if @is_waiting() { 0 } else { @receipt.amount }
}

pub fn Entry.on_pledges(self) -> Money { @verdict?.on_pledges() else 0 }

pub fn Entry.toward(self, id: PledgeId) -> Money { @verdict?.toward(id) else 0 }

pub fn Entry.matched(self) -> Money { @verdict?.matched() else 0 }

// What the receipt adds to the total raised.
pub fn Entry.new_money(self) -> Money { @received() - @on_pledges() }

pub fn Entry.new_gift(self) -> Money { @new_money() - @matched() }

pub fn Entry.has_thanked(self, name: Name) -> Bool { @thanked.any(it => it.key == name.key) }
