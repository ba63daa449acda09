// Money that has arrived, and the gift officer's verdict on what it is.
import ./money { Amount, Fees, Money }
import ./names { Name }
import ./pledge { Day }
import ./words { plain_words_in, words_in }

pub type PledgeId = distinct Int
pub type ReceiptId = distinct Int

pub data Receipt { payer: Name, amount: Amount, date: Day, memo: Memo }

pub fn Receipt.looks_like(self, other: Receipt) -> Bool {
  @amount == other.amount and @date == other.date and @payer.is_like(other.payer)
}

// What a statement had in one of its other columns.
pub data Cell { heading: Text, text: Text }

// What the payer wrote, and the cells that came with it. Their words are kept together, since
// they're compared with every donor's name, and `own_words` has those of the text alone. Look for a
// name in `name_words`, where "O Neil's" is both "o neils" and "o neil". An empty word parts the
// two readings, so that no name is run together across them. If a payout's report calls the receipt
// a match, then it has the `employee`, and its words say so as an employer's own memo would.
pub type Memo {
  pub readonly text: Text,
  pub readonly cells: List<Cell>,
  pub readonly employee: Name?,
  pub readonly own_words: List<Text>,
  pub readonly words: List<Text>,
  pub readonly name_words: List<Text>,
}
  claim @text.trim() == @text and @own_words == words_in(@text)

pub fn Memo.of(written: Str, cells: [Cell] = [], employee: Name? = none) -> Memo {
  claim every word in result.words { result.name_words.has(word) }
  claim every cell in cells {
    every word in words_in(cell.text) { result.words.has(word) }
  }

  own_words = words_in(written.trim())
  var rest = cells.map(cell => cell.text)
  if employee is some(it) { rest.push("Match for {it.text}") }
  words = own_words + rest.flat_map(text => words_in(text))
  plain = plain_words_in(written) + rest.flat_map(text => plain_words_in(text))
  name_words: List<Text> = if plain == words { words } else { words + [""] + plain }
  Memo { text: written.trim(), cells, employee, own_words, words, name_words }
}

// `cells` is left out if there are none, so that such a receipt takes no room for them.
pub data SavedReceipt {
  payer: Name,
  amount: Amount,
  date: Day,
  memo: Text,
  cells: List<Cell>?,
  employee: Name?,
}

pub Receipt is StandIn {
  fn stand_in(self) -> SavedReceipt {
    cells: List<Cell>? = if @memo.cells.is_empty() { none } else { @memo.cells }
    SavedReceipt {
      payer: @payer,
      amount: @amount,
      date: @date,
      memo: @memo.text,
      cells,
      employee: @memo.employee,
    }
  }

  fn from_stand_in(take saved: SavedReceipt) -> Receipt? {
    memo = Memo.of(saved.memo, cells: saved.cells else [], employee: saved.employee)
    Receipt { payer: saved.payer, amount: saved.amount, date: saved.date, memo }
  }
}

// A part of a receipt that keeps a promise. It was counted when the promise was made.
pub data Payment { pledge: PledgeId, amount: Amount }

// A part of a receipt that an employer gave, unpromised, to match an employee's gift. It's the
// employer's own money, so it's new, and it pays nothing toward what the employee promised.
pub data Match { employee: Name, amount: Amount }

// Whatever the payments and the matches leave of the receipt is a new gift. The people to thank
// have no amounts beside them, so there's nothing of theirs that could be added up.
pub data Verdict {
  payments: List<Payment> = [],
  matches: List<Match> = [],
  to_thank: List<Name> = [],
}

pub fn Verdict.on_pledges(self) -> Money { @payments.sum(payment => payment.amount) }

pub fn Verdict.matched(self) -> Money { @matches.sum(part => part.amount) }

pub fn Verdict.toward(self, id: PledgeId) -> Money {
  @payments.sum(payment => if payment.pledge == id { Money(payment.amount) } else { 0 })
}

// A receipt as the ledger keeps it. `thanked` is outside the verdict, so that nobody is thanked
// again just because a verdict was reopened. `linked_to` has the donors whom the officer has linked
// it to before. They're kept by name, since a pledge may be removed and entered afresh. An item
// has the `payout` that it came in, and a payout that's been put back together has the people who
// were `in_items`. `kept_beside` has the donors whom it held when a name on their pledge was
// corrected, and is left out if there are none.
pub data Entry {
  receipt: Receipt,
  verdict: Verdict? = none,
  thanked: List<Name> = [],
  linked_to: List<Name> = [],
  payout: ReceiptId? = none,
  in_items: List<Name>? = none,
  kept_beside: List<Name>? = none,
}

// A receipt that has been itemized. Its entry is kept as it was, for when it's put back together.
pub data Payout { entry: Entry, fees: Fees } where entry.verdict is none and entry.payout is none

// A receipt and a promise that the officer has put together, in a verdict that isn't confirmed yet.
pub data Link { receipt: ReceiptId, pledge: PledgeId }

pub fn Entry.is_waiting(self) -> Bool { @verdict is none }

pub fn Entry.is_item(self) -> Bool { @payout is not none }

// A receipt isn't counted until it has a verdict, since it may be a promise that's counted already.
pub fn Entry.received(self) -> Money {
  if @is_waiting() { 0 } else { @receipt.amount }
}

pub fn Entry.on_pledges(self) -> Money { @verdict?.on_pledges() else 0 }

pub fn Entry.toward(self, id: PledgeId) -> Money { @verdict?.toward(id) else 0 }

pub fn Entry.matched(self) -> Money { @verdict?.matched() else 0 }

// What the receipt adds to the total raised.
pub fn Entry.new_money(self) -> Money { @received() - @on_pledges() }

pub fn Entry.new_gift(self) -> Money { @new_money() - @matched() }

pub fn Entry.has_thanked(self, name: Name) -> Bool { @thanked.any(it => it.key == name.key) }

// Whatever it remembered of the donor who `was` on a pledge, it remembers of the one who is `now`.
// It keeps the old name too, which their other pledges may still have.
pub fn Entry.follow_correction(edit self, was: Name, now: Name, was_holding: Bool) {
  if was.is_like_one_of(@linked_to) { @linked_to = names.without_repeats(@linked_to + [now]) }

  beside = @kept_beside else []
  if was_holding or ((@in_items else []) + beside).any(it => it.pays_as(was)) {
    @kept_beside = names.without_repeats(beside + [was, now])
  }
}
