// Which promises are overdue or coming due, and which of their donors may be reminded.
import time { Date }
import ./candidates { OpenPledge, OpenPledges }
import ./clues
import ./ledger { Ledger }
import ./might_be
import ./money { Money }
import ./names { Name }
import ./pledge { Pledge }
import ./receipt { Entry, Link, PledgeId, ReceiptId }
import ./ties { Tie }

part proofs/reminders

// `amount` is what's overdue if the promise is late, and otherwise what's coming due. `held_by` has
// the receipts in the queue that might be this donor's.
pub data Due {
  key id: PledgeId,
  pledge: Pledge,
  amount: Money,
  is_late: Bool,
  held_by: List<ReceiptId>,
}

// The date of the oldest installment that hasn't been paid in full.
pub fn Due.date(self) -> Date {
  @pledge.next_installment()?.due else panic("a pledge that's due has an unpaid installment")
}

// A waiting receipt, and the promises that the queue shows beside it. Any clue at all is enough to
// hold their donors' reminders. One that waits a day costs little, but one that's sent to someone
// who has paid is an insult.
data Hold { id: ReceiptId, beside: List<PledgeId> }

fn holds(ledger: Ledger, open: OpenPledges) -> List<Hold> {
  claim is_whole_queue(result, ledger, open)

  var found = List<Hold>()
  for id, entry in ledger.entries {
    if not entry.is_waiting() { continue }
    found.push(Hold { id, beside: candidates.find(entry, open).map(it => it.id) })
  }

  found
}

// A receipt that might be for one of a donor's pledges holds back the reminders for the others too,
// whichever of the donor's names they're under.
fn waiting_from(donor: [Name], waiting: [Hold], open: [OpenPledge]) -> List<ReceiptId> {
  claim result.is_empty() == holds_none(donor, waiting, open)

  theirs = open.filter(it => it.pledge.terms.donor.is_one_of(donor)).map(it => it.id)
  waiting.filter(it => theirs.any(id => it.beside.has(id))).map(it => it.id)
}

// The waiting receipts that would hold this donor's reminders, whether or not anything is due.
pub fn holding(donor: Name, ledger: Ledger, known_ties: [Tie]) -> List<ReceiptId> {
  open = candidates.open_pledges(ledger, known_ties)
  waiting_from(ties.all_names(known_ties, donor), holds(ledger, open), open.all)
}

// Every promise that's overdue or coming due, whether or not its reminder is held back.
fn all_due(ledger: Ledger, known_ties: [Tie], today: Date) -> List<Due> {
  claim every id, pledge in ledger.pledges {
    if pledge.overdue(today) > 0 or pledge.coming_due(today) > 0 { result.any(it => it.id == id) }
  }

  claim every it in result {
    ledger.pledges.get(it.id) == it.pledge
      and it.is_late == (it.pledge.overdue(today) > 0)
      and it.amount
        == (if it.is_late { it.pledge.overdue(today) } else { it.pledge.coming_due(today) })
      and it.amount > 0
  }

  claim every it in result { it.has_names(known_ties) }
  claim every it in result {
    it.held_by.is_empty() == is_beside_none(it.pledge.terms.donor, ledger, known_ties)
  }

  claim every it in result {
    if it.held_by.is_empty() {
      not might_be.theirs_is_waiting(it.pledge.terms.donor, ledger, known_ties)
    }
  }

  open = candidates.open_pledges(ledger, known_ties)
  waiting = holds(ledger, open)
  prove every it in open.all {
    if shows_none(it.donor_names, ledger, open) {
      not might_be.theirs_is_waiting(it.pledge.terms.donor, ledger, known_ties)
    }
  } by {
    what_might_be_theirs_is_shown(it, ledger, known_ties, open)
  }

  // Most promises are beside no receipt, and so their names needn't be compared with each donor's.
  shown = open.all.filter(it => waiting.any(hold => hold.beside.has(it.id)))

  var found = List<Due>()
  for id, pledge in ledger.pledges {
    overdue = pledge.overdue(today)
    is_late = overdue > 0
    amount = if is_late { overdue } else { pledge.coming_due(today) }
    if amount == 0 { continue }
    known_as = ties.all_names(known_ties, pledge.terms.donor)
    held_by = waiting_from(known_as, waiting, shown)
    proof only_the_shown_are_held(known_as, waiting, open.all, shown)
    proof holds_follow_the_queue(known_as, waiting, ledger, open)
    prove open.all.any(
      it => it.id == id and it.pledge == pledge and identical(it.donor_names, known_as)
    )
    found.push(Due { id, pledge, amount, is_late, held_by })
  }

  found
}

spec fn is_beside_none(donor: Name, ledger: Ledger, known_ties: [Tie]) -> Bool {
  shows_none(ties.all_names(known_ties, donor), ledger, candidates.open_pledges(ledger, known_ties))
}

spec fn shows_none(donor: [Name], ledger: Ledger, open: OpenPledges) -> Bool {
  every _, entry in ledger.entries {
    if entry.is_waiting() {
      not candidates.find(entry, open).any(it => it.pledge.terms.donor.is_among(donor))
    }
  }
}

// The overdue promises and then those that are coming due, each parted by whether a reminder may go
// out.
pub data Lists {
  to_remind: List<Due>,
  on_hold: List<Due>,
  coming_due: List<Due>,
  coming_on_hold: List<Due>,
}

pub fn lists(ledger: Ledger, known_ties: [Tie], today: Date) -> Lists {
  // A donor is never listed for a reminder while a receipt that might be theirs awaits a verdict.
  // That includes every receipt that the queue shows beside one of their promises.
  claim every it in result.to_remind { is_beside_none(it.pledge.terms.donor, ledger, known_ties) }

  // It also covers everything that might_be.stet lists.
  claim every it in result.to_remind {
    not might_be.theirs_is_waiting(it.pledge.terms.donor, ledger, known_ties)
  }

  // So nobody at all is listed while a receipt that may be a go-between's next payout waits.
  claim every _, entry in ledger.entries {
    if entry.verdict is none and might_be.anyones(entry, ledger, known_ties) {
      result.to_remind.is_empty() and result.coming_due.is_empty()
    }
  }

  // Nobody is asked for nothing, or for more than they owe.
  claim every it in result.to_remind { 0 < it.amount <= ledger.pledges[it.id].outstanding() }

  // Each is asked for just what's overdue on a promise of their own.
  claim every it in result.to_remind { it.is_true_of(ledger, today) }

  // No overdue promise is left out, and none is held back without a receipt that might be theirs.
  claim every id, pledge in ledger.pledges {
    if pledge.overdue(today) > 0 {
      result.to_remind.any(it => it.id == id) or result.on_hold.any(it => it.id == id)
    }
  }

  claim every it in result.on_hold {
    not is_beside_none(it.pledge.terms.donor, ledger, known_ties)
  }

  // An early reminder is held by all that holds a late one, and by nothing else.
  claim every it in result.coming_due {
    is_beside_none(it.pledge.terms.donor, ledger, known_ties)
      and not might_be.theirs_is_waiting(it.pledge.terms.donor, ledger, known_ties)
  }

  claim every it in result.coming_on_hold {
    not is_beside_none(it.pledge.terms.donor, ledger, known_ties)
  }

  claim result.has_what_is_coming(ledger, today)
  claim result.has_none_late_and_early()
  claim every it in result.to_remind { it.has_names(known_ties) }
  claim every it in result.coming_due { it.has_names(known_ties) }

  all = all_due(ledger, known_ties, today)
  prove every it in all {
    might_be.open_promises(ties.all_names(known_ties, it.pledge.terms.donor), ledger).has(it.pledge)
  }

  prove every _, entry in ledger.entries {
    if entry.verdict is none and might_be.anyones(entry, ledger, known_ties) {
      every it in all {
        might_be.theirs(entry, it.pledge.terms.donor, ledger, known_ties)
          and not it.held_by.is_empty()
      }
    }
  }

  found = parted(all)
  prove if found.to_remind.size > 0 {
    all.has(found.to_remind[0]) and found.to_remind[0].held_by.is_empty()
  }

  prove if found.coming_due.size > 0 {
    all.has(found.coming_due[0]) and found.coming_due[0].held_by.is_empty()
  }

  found
}

fn parted(all: [Due]) -> Lists {
  claim every it in result.to_remind { all.has(it) and it.is_late and it.held_by.is_empty() }
  claim every it in result.on_hold { all.has(it) and it.is_late and not it.held_by.is_empty() }
  claim every it in result.coming_due { all.has(it) and not it.is_late and it.held_by.is_empty() }
  claim every it in result.coming_on_hold {
    all.has(it) and not it.is_late and not it.held_by.is_empty()
  }

  claim every it in all {
    if it.is_late {
      result.to_remind.has(it) or result.on_hold.has(it)
    } else {
      result.coming_due.has(it) or result.coming_on_hold.has(it)
    }
  }

  late = all.filter(it => it.is_late).sorted_by(it => -it.amount.units)
  coming = all
    .filter(it => not it.is_late)
    .sorted_by(it => (it.date().day_number(), it.pledge.terms.donor.key))
  Lists {
    to_remind: late.filter(it => it.held_by.is_empty()),
    on_hold: late.filter(it => not it.held_by.is_empty()),
    coming_due: coming.filter(it => it.held_by.is_empty()),
    coming_on_hold: coming.filter(it => not it.held_by.is_empty()),
  }
}

// The lists as the page has them, while the officer has some verdicts half made.
pub fn lists_while_linking(links: [Link], ledger: Ledger, known_ties: [Tie], today: Date) -> Lists {
  // Nobody is listed while the officer has a waiting receipt linked to an open promise of theirs.
  claim every link in links {
    if ledger.entries.get(link.receipt) is some(entry)
        and entry.verdict is none
        and ledger.pledges.get(link.pledge) is some(pledge)
        and pledge.outstanding() > 0 {
      not result.to_remind.any(it => is_theirs(pledge, it.pledge.terms.donor, known_ties))
        and not result.coming_due.any(it => is_theirs(pledge, it.pledge.terms.donor, known_ties))
    }
  }

  // The links free nobody's reminder, change no sum, and lose no overdue promise.
  claim every it in result.to_remind {
    is_beside_none(it.pledge.terms.donor, ledger.with_links(links), known_ties)
  }

  claim every it in result.to_remind { it.is_true_of(ledger, today) }
  claim every it in result.to_remind {
    not might_be.theirs_is_waiting(it.pledge.terms.donor, ledger, known_ties)
  }

  claim every id, pledge in ledger.pledges {
    if pledge.overdue(today) > 0 {
      result.to_remind.any(it => it.id == id) or result.on_hold.any(it => it.id == id)
    }
  }

  // The same goes for those that are coming due.
  claim every it in result.coming_due {
    is_beside_none(it.pledge.terms.donor, ledger.with_links(links), known_ties)
      and not might_be.theirs_is_waiting(it.pledge.terms.donor, ledger, known_ties)
  }

  claim result.has_what_is_coming(ledger, today)
  claim result.has_none_late_and_early()

  found = lists(ledger.with_links(links), known_ties, today)

  // Links only add holds, so a donor who's free with them is free without them, and in no link.
  prove every it in found.to_remind {
    is_free_while_linking(it.pledge.terms.donor, links, ledger, known_ties)
  } by {
    links_only_add_holds(it.pledge.terms.donor, links, ledger, known_ties)
  }

  // That's so for an early reminder too.
  prove every it in found.coming_due {
    is_free_while_linking(it.pledge.terms.donor, links, ledger, known_ties)
  } by {
    links_only_add_holds(it.pledge.terms.donor, links, ledger, known_ties)
  }

  found
}

spec fn is_theirs(pledge: Pledge, donor: Name, known_ties: [Tie]) -> Bool {
  pledge.terms.donor.is_among(ties.all_names(known_ties, donor))
}

// Every promise that's coming due is listed or held, for just what's coming due, and no other is.
spec fn Lists.has_what_is_coming(self, ledger: Ledger, today: Date) -> Bool {
  (every it in @coming_due { it.is_coming(ledger, today) })
    and (every it in @coming_on_hold { it.is_coming(ledger, today) })
    and every id, pledge in ledger.pledges {
      if pledge.coming_due(today) > 0 {
        @coming_due.any(it => it.id == id) or @coming_on_hold.any(it => it.id == id)
      }
    }
}

spec fn Due.is_coming(self, ledger: Ledger, today: Date) -> Bool {
  ledger.pledges.get(@id) == @pledge
    and not @is_late
    and @amount == @pledge.coming_due(today)
    and @amount > 0
}

// No promise is both overdue and coming due.
spec fn Lists.has_none_late_and_early(self) -> Bool {
  every late in @to_remind + @on_hold {
    every early in @coming_due + @coming_on_hold { late.id != early.id }
  }
}

spec fn Due.is_true_of(self, ledger: Ledger, today: Date) -> Bool {
  ledger.pledges.get(@id) == @pledge
    and @amount == @pledge.overdue(today)
    and 0 < @amount <= @pledge.outstanding()
}
