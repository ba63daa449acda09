// The steps from the clues to the reminder list.
part of reminders

spec fn is_whole_queue(waiting: [Hold], ledger: Ledger, open: OpenPledges) -> Bool {
  has_all = every id, entry in ledger.entries {
    if entry.is_waiting() { waiting.any(it => it.id == id) }
  }

  has_all and every it in waiting {
    ledger.entries.get(it.id) is some(entry)
      and entry.is_waiting()
      and candidates.find(entry, open) returns _
      and it.beside == candidates.find(entry, open).map(shown => shown.open.id)
  }
}

spec fn holds_none(donor: [Name], waiting: [Hold], open: [Frozen<OpenPledge>]) -> Bool {
  every hold in waiting {
    every it in open {
      not (it.pledge.terms.donor.is_among(donor) and hold.beside.has(it.id))
    }
  }
}

proof fn holds_follow_the_queue(donor: [Name], waiting: [Hold], ledger: Ledger, open: OpenPledges) {
  require is_whole_queue(waiting, ledger, open)
  require every it in open.all { ledger.pledges.get(it.id) == it.pledge }
  claim if holds_none(donor, waiting, open.all) { shows_none(donor, ledger, open) }
  claim if shows_none(donor, ledger, open) { holds_none(donor, waiting, open.all) }
}

proof fn only_the_shown_are_held(
  donor: [Name],
  waiting: [Hold],
  open: [Frozen<OpenPledge>],
  shown: [Frozen<OpenPledge>],
) {
  require identical(shown, open.filter(it => waiting.any(hold => hold.beside.has(it.id))))
  claim holds_none(donor, waiting, shown) == holds_none(donor, waiting, open)
}

proof fn what_might_be_theirs_is_shown(
  it: OpenPledge,
  ledger: Ledger,
  known_ties: [Tie],
  open: OpenPledges,
) {
  require every _, entry in ledger.entries {
    if entry.is_waiting() { candidates.find(entry, open) returns _ }
  }

  require open.are_those_of(ledger, known_ties) and open.all.has(it)
  claim if shows_none(it.donor_names, ledger, open) {
    not might_be.theirs_is_waiting(it.pledge.terms.donor, ledger, known_ties)
  }

  spec donor = it.pledge.terms.donor
  prove it.is_from(ledger, known_ties) and it.is_grouped(open.by_donor, ledger)
  prove every _, entry in ledger.entries {
    if entry.is_waiting() and might_be.theirs(entry, donor, ledger, known_ties) {
      is_shown(entry, it.donor_names, open) or is_shown(entry, [donor], open)
    }
  } by {
    clues_to_one_are_shown(entry, it.donor_names, ledger, known_ties, open)
    sums_are_shown(entry, it.donor_names, ledger, known_ties, open)
    sums_are_shown(entry, [donor], ledger, known_ties, open)
  }
}

spec fn is_shown(entry: Entry, donor: [Name], open: OpenPledges) -> Bool {
  candidates.find(entry, open).any(it => it.open.pledge.terms.donor.is_among(donor))
}

proof fn clues_to_one_are_shown(
  entry: Entry,
  donor: [Name],
  ledger: Ledger,
  known_ties: [Tie],
  open: OpenPledges,
) {
  require candidates.find(entry, open) returns _
  require open.are_those_of(ledger, known_ties)
  claim every pledge in might_be.open_promises(donor, ledger) {
    if might_be.for_pledge(entry, pledge, known_ties)
        or might_be.anyones(entry, ledger, known_ties) {
      is_shown(entry, donor, open)
    }
  }

  prove if might_be.anyones(entry, ledger, known_ties) {
    might_be.from_one_of(entry, open.go_betweens)
  }

  prove every it in open.all {
    if might_be.for_pledge(entry, it.pledge, known_ties) { it.might_be_paid_by(entry) }
  }
}

proof fn sums_are_shown(
  entry: Entry,
  donor: [Name],
  ledger: Ledger,
  known_ties: [Tie],
  open: OpenPledges,
) {
  require candidates.find(entry, open) returns _
  require open.are_those_of(ledger, known_ties)
    and candidates.is_grouped(donor, open.by_donor, ledger)

  spec promises = might_be.open_promises(donor, ledger)
  claim if might_be.sum_across(entry.receipt, promises) { is_shown(entry, donor, open) }

  // A sum that has just one share is that promise's own clue.
  clues_to_one_are_shown(entry, donor, ledger, known_ties, open)
  prove every theirs in open.by_donor {
    if candidates.are_owed_by(theirs, donor, ledger) {
      every sum in clues.sums_that_fit(entry.receipt, theirs) {
        theirs.has(sum.parts[0])
          and open.all.any(it => it.id == sum.parts[0])
          and is_shown(entry, donor, open)
      }
    }
  }

  prove if might_be.sum_across(entry.receipt, promises) {
    is_shown(entry, donor, open)
      or any pledge in promises { might_be.expected_amount(entry.receipt, pledge) }
  }
}

// The promise is open, and looking up its donor's other names comes to an end, which the prover
// won't take for granted.
spec fn Due.suits_the_lemmas(self, ledger: Ledger, known_ties: [Tie]) -> Bool {
  ledger.pledges.get(@id) == @pledge
    and @pledge.outstanding() > 0
    and ties.all_names(known_ties, @pledge.terms.donor) returns _
}

proof fn next_payout_holds_everyone(it: Due, ledger: Ledger, known_ties: [Tie]) {
  require it.suits_the_lemmas(ledger, known_ties)
  claim if may_have_payout_waiting(ledger, known_ties) {
    might_be.theirs_is_waiting(it.pledge.terms.donor, ledger, known_ties)
  }

  prove might_be.open_promises(ties.all_names(known_ties, it.pledge.terms.donor), ledger)
    .has(it.pledge)
}

spec fn is_free(donor: Name, links: [Link], ledger: Ledger, known_ties: [Tie]) -> Bool {
  not might_be.theirs_is_waiting(donor, ledger, known_ties)
    and not is_being_linked(donor, links, ledger, known_ties)
}

proof fn links_only_add_holds(donor: Name, links: [Link], ledger: Ledger, known_ties: [Tie]) {
  require ledger.with_links(links) returns _ and ties.all_names(known_ties, donor) returns _
  claim if not might_be.theirs_is_waiting(donor, ledger.with_links(links), known_ties) {
    is_free(donor, links, ledger, known_ties)
  }

  // The links change no promise, and each receipt keeps every clue that it had.
  spec noted = ledger.with_links(links)
  spec known_as = ties.all_names(known_ties, donor)
  prove identical(might_be.open_promises(known_as, noted), might_be.open_promises(known_as, ledger))
  prove identical(might_be.open_promises([donor], noted), might_be.open_promises([donor], ledger))
  prove every id, entry in ledger.entries {
    every name: Name {
      if might_be.under_name(entry, name) { might_be.under_name(noted.entries[id], name) }
    }
  }

  prove every id, entry in ledger.entries {
    every pledge in might_be.open_promises(known_as, ledger) {
      if might_be.for_pledge(entry, pledge, known_ties) {
        might_be.for_pledge(noted.entries[id], pledge, known_ties)
      }
    }
  }

  prove every id, entry in ledger.entries {
    if might_be.anyones(entry, ledger, known_ties) {
      might_be.anyones(noted.entries[id], noted, known_ties)
    }
  }

  prove if might_be.theirs_is_waiting(donor, ledger, known_ties) {
    might_be.theirs_is_waiting(donor, noted, known_ties)
  }

  // A link is a clue to its own promise, which is one of the donor's.
  prove every link in links {
    if ledger.entries.get(link.receipt) is some(entry)
        and entry.verdict is none
        and ledger.pledges.get(link.pledge) is some(pledge)
        and pledge.outstanding() > 0
        and pledge.terms.donor.is_among(known_as) {
      might_be.open_promises(known_as, noted).has(pledge)
        and might_be.under_name(noted.entries[link.receipt], pledge.terms.donor)
        and might_be.theirs(noted.entries[link.receipt], donor, noted, known_ties)
    }
  }
}
