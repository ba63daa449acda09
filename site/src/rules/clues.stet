// The reasons to think that a receipt is a donor's, or is meant for one of their pledges. The queue
// and the reminders both go by these, so they can't disagree about what might be whose.
import time
import ./hints { Hint }
import ./matching
import ./might_be
import ./money { Money }
import ./names { Likeness, Name }
import ./pledge { Pledge }
import ./receipt { Memo, PledgeId, Receipt }
import ./ties { Connection }

// A payment counts as on schedule if it's within this many days of the installment's date.
const days_either_side = 21

// The ways in which a payer may have reckoned what to send for a pledge.
pub type Reckoning =
  | whole_balance
  | next_installment
  | usual_installment
  | overdue
  | due_within_21_days
  | due_within_30_days
  | coming_due

// Those that go by what was due, with the most pressing first.
pub const by_what_was_due: List<Reckoning> = [
  :overdue, :due_within_21_days, :due_within_30_days, :coming_due,
]

const ways_to_sum: List<Reckoning> = [Reckoning.whole_balance] + by_what_was_due

// What that came to on a pledge, when the receipt arrived.
pub fn Reckoning.on(self, pledge: Pledge, receipt: Receipt) -> Money {
  match self {
    :whole_balance => pledge.outstanding()
    :next_installment => pledge.next_installment()?.unpaid else 0
    :usual_installment => pledge.terms.usual_installment()
    :overdue => pledge.overdue(receipt.date)
    :due_within_21_days => due_within(21, pledge, receipt)
    :due_within_30_days => due_within(30, pledge, receipt)
    :coming_due => pledge.coming_due(receipt.date)
  }
}

fn Reckoning.fits(self, pledge: Pledge, receipt: Receipt) -> Bool {
  @on(pledge, receipt) == receipt.amount
}

fn due_within(days: Int, pledge: Pledge, receipt: Receipt) -> Money {
  pledge.overdue(receipt.date.plus_days(days + 1) else panic("a Day is far from 9999"))
}

// Several of a donor's pledges that a receipt is exactly equal to, when each is reckoned this way.
pub data Sum { parts: List<PledgeId>, way: Reckoning }

pub type Clue =
  | payer_is(Likeness)
  | payer_is_tied(Connection)
  | payer_resembles(Connection)
  | payer_is_anonymous
  | memo_names(Name)
  | memo_has_surname
  | memo_says_match(employee: Name, is_tied_to_payer: Bool)
  | report_says_match(employee: Name, is_tied_to_payer: Bool)
  | matches_their_gift
  | amount_is(Reckoning)
  | amount_is_paid_ahead
  | amount_is_sum(Sum)
  | hint(Hint)
  | on_schedule(days_late: Int)

// Whether this says nothing of who sent the money.
pub fn Clue.could_be_anyones(self) -> Bool {
  self is :payer_is_anonymous | :amount_is(_) | :amount_is_paid_ahead | :amount_is_sum(_)
}

// The clues to whose money it is.
pub fn about_payer(receipt: Receipt, donor: Name, connections: [Connection]) -> List<Clue> {
  claim if might_be.from_donor(receipt, donor) { result.size > 0 }
  claim if any it in connections { might_be.from_tied(receipt, it.name, it.tie) } {
    result.size > 0
  }

  claim if receipt.payer.is_anonymous() { result.size > 0 }
  claim if result.has(:payer_is_anonymous) { receipt.payer.is_anonymous() }
  claim not result.any(clue => clue is :amount_is(_))

  var found = List<Clue>()
  if from_name(receipt.payer, donor, connections) is some(clue) { found.push(clue) }
  if from_memo(receipt.memo, donor, connections) is some(clue) { found.push(clue) }
  found
}

// The strongest thing that the payer's name says.
fn from_name(payer: Name, donor: Name, connections: [Connection]) -> Clue? {
  claim if might_be.is_payer(payer, donor) { result is not none }
  claim if any it in connections { might_be.is_tied_payer(payer, it.name) } { result is not none }
  claim if payer.is_anonymous() { result is not none }
  claim if result == :payer_is_anonymous { payer.is_anonymous() }
  claim result is not some(:amount_is(_))

  likeness = payer.likeness_as_payer(donor)
  if likeness is :same | :variant { return :payer_is(likeness) }
  if connections.first_where(it => payer.pays_as(it.name)) is some(connection) {
    return :payer_is_tied(connection)
  }

  if likeness == :shared_surname { return :payer_is(likeness) }
  if connections.first_where(it => payer.likeness_as_payer(it.name) == :shared_surname)
      is some(connection) {
    return :payer_resembles(connection)
  }

  if likeness == :shared_word { return :payer_is(likeness) }
  if payer.is_anonymous() { :payer_is_anonymous } else { none }
}

fn from_memo(memo: Memo, donor: Name, connections: [Connection]) -> Clue? {
  claim if memo.employee?.key == donor.key { result is not none }
  claim if might_be.is_named(donor, memo) or might_be.has_surname(donor, memo) {
    result is not none
  }

  claim if any it in connections {
    it.tie.kind != :employer and might_be.is_named(it.name, memo)
  } {
    result is not none
  }

  claim result is not some(:amount_is(_) | :payer_is_anonymous)

  if memo.employee is some(it) and it.pays_as(donor) { return :matches_their_gift }

  words = memo.name_words
  if donor.is_mentioned_in(words) { return :memo_names(donor) }
  for it in connections {
    if it.tie.kind != :employer and it.name.is_mentioned_in(words) { return :memo_names(it.name) }
  }

  if donor.has_surname_in(words) { :memo_has_surname } else { none }
}

// The clue that a receipt is the match that a pledge promised. `known_as` has the employee's names,
// and `circle` has the employee, and everyone who's tied to them.
pub fn about_match(receipt: Receipt, pledge: Pledge, known_as: [Name], circle: [Name]) -> Clue? {
  claim if might_be.promised_match(receipt, pledge)
      and known_as.any(it => pledge.terms.matching == it) {
    result is not none
  }

  employee = try pledge.terms.matching
  if receipt.memo.employee is some(reported) and known_as.any(it => reported.pays_as(it)) {
    return :report_says_match(employee, circle.any(it => receipt.payer.pays_as(it)))
  }

  if not matching.says_match(receipt)
      or not known_as.any(it => it.is_spelled_out_in(receipt.memo.name_words)) {
    return none
  }

  :memo_says_match(employee, circle.any(it => receipt.payer.pays_as(it)))
}

// The clue that the amount is one that the pledge expects now, or else one that pays it ahead.
pub fn about_amount(receipt: Receipt, pledge: Pledge) -> Clue? {
  claim if might_be.expected_amount(receipt, pledge) { result is not none }
  claim if result is not none { receipt.amount <= pledge.outstanding() }

  if receipt.amount > pledge.outstanding() { return none }
  for way in [Reckoning.whole_balance, :next_installment, :usual_installment] {
    if way.fits(pledge, receipt) { return :amount_is(way) }
  }

  // This is asked of every pledge for every waiting receipt, and dates are slow to work out.
  if not pledge.is_left_even_by(receipt.amount) { return none }
  for way in [Reckoning.overdue, :due_within_21_days] {
    if way.fits(pledge, receipt) { return :amount_is(way) }
  }

  if Reckoning.due_within_30_days.fits(pledge, receipt) { :amount_is_paid_ahead } else { none }
}

// `theirs` has all of one donor's open pledges. A receipt may be more than one sum of them.
pub fn sums_that_fit(receipt: Receipt, theirs: Map<PledgeId, Pledge>) -> List<Sum> {
  claim every sum in result {
    sum.parts.size > 1 and every id in sum.parts { theirs.has(id) }
  }

  // If just one pledge has a share, then it's that pledge's own clue.
  claim if might_be.sum_across(receipt, theirs.values()) {
    result.size > 0 or any _, pledge in theirs { might_be.expected_amount(receipt, pledge) }
  }

  var found = List<Sum>()
  for at, way in ways_to_sum {
    invariant every sum in found {
      sum.parts.size > 1 and every id in sum.parts { theirs.has(id) }
    }

    invariant if any done in ways_to_sum[..at] {
      receipt.amount == theirs.values().sum(it => done.on(it, receipt))
    } {
      found.size > 0 or any _, pledge in theirs { might_be.expected_amount(receipt, pledge) }
    }

    if parts_of(receipt.amount, theirs, it => way.on(it, receipt)) is some(parts) {
      found.push(Sum { parts, way })
    }
  }

  // Each sum that might_be.stet lists is one of these ways.
  spec all = theirs.values()
  prove all.sum(it => it.outstanding()) == all.sum(it => Reckoning.whole_balance.on(it, receipt))
  prove all.sum(it => it.overdue(receipt.date)) == all.sum(it => Reckoning.overdue.on(it, receipt))
  prove all.sum(it => it.coming_due(receipt.date))
    == all.sum(it => Reckoning.coming_due.on(it, receipt))
  prove if receipt.date.plus_days(22) is some(later) {
    all.sum(it => it.overdue(later)) == all.sum(it => Reckoning.due_within_21_days.on(it, receipt))
  }

  prove if receipt.date.plus_days(31) is some(later) {
    all.sum(it => it.overdue(later)) == all.sum(it => Reckoning.due_within_30_days.on(it, receipt))
  }

  found
}

// The pledges that have a share, if there are several and their shares come to `total`.
fn parts_of(
  total: Money,
  pledges: Map<PledgeId, Pledge>,
  share: fn(Pledge) -> Money,
) -> List<PledgeId>? {
  claim if result is some(parts) {
    parts.size > 1 and every id in parts { pledges.has(id) }
  }

  claim if total > 0
      and total == pledges.values().sum(share)
      and every _, it in pledges { share(it) >= 0 } {
    result is not none or any _, it in pledges { share(it) == total }
  }

  var parts = List<PledgeId>(), left = total
  for id, pledge in pledges {
    invariant left - _rest.entry_list().sum(it => share(it.value))
      == total - pledges.values().sum(share)
    invariant if parts.size == 0 and every _, it in pledges { share(it) >= 0 } { left == total }
    invariant if parts.size == 1 and every _, it in pledges { share(it) >= 0 } {
      any _, it in pledges { share(it) == total - left }
    }

    part = share(pledge)
    if part > left { return none }
    if part > 0 { parts.push(id) }
    left -= part
  }

  if left == 0 and parts.size > 1 { parts } else { none }
}

pub fn timing(receipt: Receipt, pledge: Pledge) -> Clue? {
  days_late = time.days_between((try pledge.next_installment()).due, receipt.date)
  if days_late.abs() <= days_either_side { :on_schedule(days_late) } else { none }
}
