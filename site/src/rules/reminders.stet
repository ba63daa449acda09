// Which promises are overdue or coming due, and which of their donors may be reminded.
import time { Date }
import ./candidates { OpenPledge, OpenPledges }
import ./clues
import ./ledger { Ledger }
import ./might_be
import ./money { Money }
import ./names { Name }
import ./pledge { Pledge }
import ./receipt { Entry, Link, PledgeId, ReceiptId }
import ./ties { Tie }

part proofs/reminders

// `amount` is what's overdue if the promise is late, and otherwise what's coming due. `held_by` has
// the receipts in the queue that might be this donor's.
pub data Due {
  key id: PledgeId,
  pledge: Pledge,
  amount: Money,
  is_late: Bool,
  held_by: List<ReceiptId>,
}

// The date of the oldest installment that hasn't been paid in full.
pub fn Due.date(self) -> Date {
  @pledge.next_installment()?.due else panic("a pledge that's due has an unpaid installment")
}

// The promises of one kind, parted by whether a reminder may go out.
pub data Parted { to_remind: List<Due>, on_hold: List<Due> }

pub data Lists { overdue: Parted, coming_due: Parted }

// `links` has those in the verdicts that the officer has half made.
pub fn lists(ledger: Ledger, known_ties: [Tie], today: Date, links: [Link] = []) -> Lists {
  // A donor is never listed for a reminder while a receipt that might be theirs awaits a verdict.
  // That goes for an early reminder as for a late one, and might_be.stet says which receipts.
  claim every it in result.all_to_remind() {
    not might_be.theirs_is_waiting(it.pledge.terms.donor, ledger, known_ties)
  }

  // So nobody at all is listed while a receipt that may be a go-between's next payout waits.
  claim if may_have_payout_waiting(ledger, known_ties) { result.all_to_remind().is_empty() }

  // Nor is anyone while the officer has a waiting receipt linked to an open promise of theirs.
  claim every it in result.all_to_remind() {
    not is_being_linked(it.pledge.terms.donor, links, ledger, known_ties)
  }

  // A reminder is held just when the queue shows a receipt beside one of its donor's promises.
  claim every it in result.all_to_remind() {
    is_beside_none(it.pledge.terms.donor, ledger.with_links(links), known_ties)
  }

  claim every it in result.all_on_hold() {
    not is_beside_none(it.pledge.terms.donor, ledger.with_links(links), known_ties)
  }

  // Every promise that's overdue or coming due is listed or held, for just that amount. No other
  // is, and none is both.
  claim result.overdue.has_just_what_is_due(ledger, today, true)
  claim result.coming_due.has_just_what_is_due(ledger, today, false)
  claim every late in result.overdue.all() {
    every early in result.coming_due.all() { late.id != early.id }
  }

  all = all_due(ledger.with_links(links), known_ties, today)

  // A donor who's free with the links is free without them, and is in no link.
  prove every it in all {
    if it.held_by.is_empty() { is_free(it.pledge.terms.donor, links, ledger, known_ties) }
  } by {
    links_only_add_holds(it.pledge.terms.donor, links, ledger, known_ties)
  }

  // A next payout might be anyone's.
  prove every it in all {
    if may_have_payout_waiting(ledger, known_ties) { not it.held_by.is_empty() }
  } by {
    next_payout_holds_everyone(it, ledger, known_ties)
  }

  in_order(all)
}

fn in_order(all: [Due]) -> Lists {
  claim every it in result.all_to_remind() { all.has(it) and it.held_by.is_empty() }
  claim every it in result.all_on_hold() { all.has(it) and not it.held_by.is_empty() }
  claim every it in result.overdue.all() { all.has(it) and it.is_late }
  claim every it in result.coming_due.all() { all.has(it) and not it.is_late }
  claim every it in all {
    if it.is_late { result.overdue.all().has(it) } else { result.coming_due.all().has(it) }
  }

  late = all.filter(it => it.is_late).sorted_by(it => -it.amount.units)
  coming = all
    .filter(it => not it.is_late)
    .sorted_by(it => (it.date().day_number(), it.pledge.terms.donor.key))
  Lists { overdue: parted(late), coming_due: parted(coming) }
}

fn parted(all: [Due]) -> Parted {
  Parted {
    to_remind: all.filter(it => it.held_by.is_empty()),
    on_hold: all.filter(it => not it.held_by.is_empty()),
  }
}

// Every promise that's overdue or coming due, whether or not its reminder is held back.
fn all_due(ledger: Ledger, known_ties: [Tie], today: Date) -> List<Due> {
  claim every id, pledge in ledger.pledges {
    if pledge.overdue(today) > 0 or pledge.coming_due(today) > 0 { result.any(it => it.id == id) }
  }

  claim every it in result { it.is_true_of(ledger, today) }
  claim every it in result {
    it.held_by.is_empty() == is_beside_none(it.pledge.terms.donor, ledger, known_ties)
  }

  claim every it in result {
    if it.held_by.is_empty() {
      not might_be.theirs_is_waiting(it.pledge.terms.donor, ledger, known_ties)
    }
  }

  claim every it in result { it.suits_the_lemmas(ledger, known_ties) }

  open = candidates.open_pledges(ledger, known_ties)
  waiting = holds(ledger, open)
  prove every it in open.all {
    if shows_none(it.donor_names, ledger, open) {
      not might_be.theirs_is_waiting(it.pledge.terms.donor, ledger, known_ties)
    }
  } by {
    what_might_be_theirs_is_shown(it, ledger, known_ties, open)
  }

  // Most promises are beside no receipt, and so their names needn't be compared with each donor's.
  shown = open.all.filter(it => waiting.any(hold => hold.beside.has(it.id)))

  var found = List<Due>()
  for id, pledge in ledger.pledges {
    overdue = pledge.overdue(today)
    is_late = overdue > 0
    amount = if is_late { overdue } else { pledge.coming_due(today) }
    if amount == 0 { continue }
    known_as = ties.all_names(known_ties, pledge.terms.donor)
    held_by = waiting_from(known_as, waiting, shown)
    proof only_the_shown_are_held(known_as, waiting, open.all, shown)
    proof holds_follow_the_queue(known_as, waiting, ledger, open)
    prove open.all.any(
      it => it.id == id and it.pledge == pledge and identical(it.donor_names, known_as)
    )
    found.push(Due { id, pledge, amount, is_late, held_by })
  }

  found
}

// A waiting receipt, and the promises that the queue shows beside it. Any clue at all is enough to
// hold their donors' reminders. One that waits a day costs little, but one that's sent to someone
// who has paid is an insult.
data Hold { id: ReceiptId, beside: List<PledgeId> }

fn holds(ledger: Ledger, open: OpenPledges) -> List<Hold> {
  claim is_whole_queue(result, ledger, open)

  var found = List<Hold>()
  for id, entry in ledger.entries {
    if not entry.is_waiting() { continue }
    found.push(Hold { id, beside: candidates.find(entry, open).map(it => it.open.id) })
  }

  found
}

// A receipt that might be for one of a donor's pledges holds back the reminders for the others too,
// whichever of the donor's names they're under.
fn waiting_from(donor: [Name], waiting: [Hold], open: [Frozen<OpenPledge>]) -> List<ReceiptId> {
  claim result.is_empty() == holds_none(donor, waiting, open)

  theirs = open.filter(it => it.pledge.terms.donor.is_like_one_of(donor)).map(it => it.id)
  waiting.filter(it => theirs.any(id => it.beside.has(id))).map(it => it.id)
}

// The waiting receipts that would hold this donor's reminders, whether or not anything is due.
pub fn holding(donor: Name, ledger: Ledger, known_ties: [Tie]) -> List<ReceiptId> {
  open = candidates.open_pledges(ledger, known_ties)
  waiting_from(ties.all_names(known_ties, donor), holds(ledger, open), open.all)
}

// The rest of this file has the terms that the claims on `lists` are stated in.

spec fn Lists.all_to_remind(self) -> [Due] { @overdue.to_remind + @coming_due.to_remind }

spec fn Lists.all_on_hold(self) -> [Due] { @overdue.on_hold + @coming_due.on_hold }

spec fn Parted.all(self) -> [Due] { @to_remind + @on_hold }

spec fn may_have_payout_waiting(ledger: Ledger, known_ties: [Tie]) -> Bool {
  any _, entry in ledger.entries {
    entry.verdict is none and might_be.anyones(entry, ledger, known_ties)
  }
}

spec fn is_being_linked(donor: Name, links: [Link], ledger: Ledger, known_ties: [Tie]) -> Bool {
  any link in links {
    ledger.entries.get(link.receipt) is some(entry)
      and entry.verdict is none
      and ledger.pledges.get(link.pledge) is some(pledge)
      and pledge.outstanding() > 0
      and pledge.terms.donor.is_among(ties.all_names(known_ties, donor))
  }
}

spec fn is_beside_none(donor: Name, ledger: Ledger, known_ties: [Tie]) -> Bool {
  shows_none(ties.all_names(known_ties, donor), ledger, candidates.open_pledges(ledger, known_ties))
}

spec fn shows_none(donor: [Name], ledger: Ledger, open: OpenPledges) -> Bool {
  every _, entry in ledger.entries {
    if entry.is_waiting() {
      not candidates.find(entry, open).any(it => it.open.pledge.terms.donor.is_among(donor))
    }
  }
}

spec fn Parted.has_just_what_is_due(self, ledger: Ledger, today: Date, is_late: Bool) -> Bool {
  (every it in @all() { it.is_late == is_late and it.is_true_of(ledger, today) })
    and every id, pledge in ledger.pledges {
      if amount_due(pledge, today, is_late) > 0 { @all().any(it => it.id == id) }
    }
}

// Nobody is asked for nothing, or for more than they owe.
spec fn Due.is_true_of(self, ledger: Ledger, today: Date) -> Bool {
  ledger.pledges.get(@id) == @pledge
    and @is_late == (@pledge.overdue(today) > 0)
    and @amount == amount_due(@pledge, today, @is_late)
    and 0 < @amount <= @pledge.outstanding()
}

spec fn amount_due(pledge: Pledge, today: Date, is_late: Bool) -> Money {
  if is_late { pledge.overdue(today) } else { pledge.coming_due(today) }
}
