// All that the officer has decided about a receipt before confirming it: its parts, whom to thank,
// and any relationships that it has brought to light.
import ./draft { Draft }
import ./ledger { Ledger }
import ./names { Name }
import ./receipt { Receipt, Verdict }
import ./thanks
import ./ties { Kind, Tie }

// The thanks are kept as changes to the usual names, so that they follow a change to the parts.
pub data Work {
  receipt: Receipt,
  draft: Draft,
  also_thank: List<Name> = [],
  do_not_thank: List<Name> = [],
  kinds_by_donor: Map<Text, Kind> = Map(),
}

// The people in the draft whom the book can't yet connect with the payer.
pub fn Work.strangers(self, ledger: Ledger, known_ties: [Tie]) -> List<Name> {
  payer = @receipt.payer
  if not payer.can_be_addressed() { return [] }

  people = @draft.parts.filter_map(part => match part.purpose {
    :pledge(id) => ledger.pledges.get(id)?.terms.donor
    :match_for(employee) => employee
  })

  names.without_repeats(people).filter(person => {
    not payer.pays_as(person)
      and not ties.connections(known_ties, person).any(it => payer.pays_as(it.name))
  })
}

pub fn Work.set_kind(edit self, donor: Name, kind: Kind?) {
  _ = @kinds_by_donor.swap_remove(donor.key)
  if kind is some(chosen) { @kinds_by_donor[donor.key] = chosen }
}

pub fn Work.new_ties(self, ledger: Ledger, known_ties: [Tie]) -> List<Tie> {
  @strangers(ledger, known_ties).filter_map(donor => {
    Tie { payer: @receipt.payer, kind: try @kinds_by_donor.get(donor.key), donor }
  })
}

fn Work.usual_names(self, ledger: Ledger, known_ties: [Tie]) -> List<Name> {
  thanks.usual_names(@receipt, @draft.verdict(), ledger, known_ties + @new_ties(ledger, known_ties))
}

pub fn Work.set_thanks(edit self, people: [Name], ledger: Ledger, known_ties: [Tie]) {
  usual = @usual_names(ledger, known_ties)
  @also_thank = leaving_out(people, usual)
  @do_not_thank = leaving_out(usual + @do_not_thank, people)
}

pub fn Work.verdict(self, ledger: Ledger, known_ties: [Tie]) -> Verdict {
  usual = leaving_out(@usual_names(ledger, known_ties), @do_not_thank)
  Verdict { ..@draft.verdict(), to_thank: names.without_repeats(usual + @also_thank) }
}

fn leaving_out(people: [Name], others: [Name]) -> List<Name> {
  people.filter(person => not others.any(other => other.key == person.key))
}
