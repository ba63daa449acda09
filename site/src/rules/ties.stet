// The relationships by which one name can pay for another's promise.
import ./names { Name }

pub table Kind | label: Str {
  spouse       | "spouse"
  relative     | "relative"
  foundation   | "foundation"
  advised_fund | "donor-advised fund"
  business     | "business"
  employer     | "employer"
  other_name   | "other name"
}

// Reads as "`payer` is `donor`'s `kind`".
pub data Tie { payer: Name, kind: Kind, donor: Name }

// Someone whose money might be a donor's, and the tie that says so. If that's a tie of the donor's
// spouse, or is under their other name, then `through` has that name. Likewise at the other end, if
// `name` is the spouse or another name of someone in the tie, then `stands_for` has that one.
pub data Connection { name: Name, tie: Tie, through: Name? = none, stands_for: Name? = none }

// A tie is followed both ways, since a foundation's promise may be kept by its founder.
pub fn connections(ties: [Tie], donor: Name) -> List<Connection> {
  claim every tie in ties {
    if tie.donor.key == donor.key { result.any(it => it.name == tie.payer and it.tie == tie) }
  }

  claim every tie in ties {
    if tie.payer.key == donor.key { result.any(it => it.name == tie.donor and it.tie == tie) }
  }

  near = under_any_name(ties, donor)
  people = near.filter(it => it.stands_for is none)
  of_spouses = people.filter(it => it.tie.kind == :spouse).flat_map(spouse => {
    under_any_name(ties, spouse.name).map(it => Connection { ..it, through: spouse.name })
  })

  // An employer may match a spouse's gift, but a spouse doesn't pay for the employer's promise.
  their_spouses = people.filter(it => it.tie.kind != :employer).flat_map(person => {
    married = under_any_name(ties, person.name).filter(it => it.tie.kind == :spouse)
    married.map(it => person.reached_as(it.name))
  })

  near + (of_spouses + their_spouses).filter(it => not it.name.is_like(donor))
}

// Those who are one tie away, whichever of their names or of this person's the tie was noted under.
fn under_any_name(ties: [Tie], person: Name) -> List<Connection> {
  of_aliases = other_names(ties, person).flat_map(alias => {
    direct_connections(ties, alias).map(it => Connection { ..it, through: alias })
  })

  found = direct_connections(ties, person) + of_aliases.filter(it => not it.name.is_like(person))
  others = found.filter(it => it.tie.kind != :other_name)
  found + others.flat_map(it => other_names(ties, it.name).map(alias => it.reached_as(alias)))
}

// Someone's name, and the others that are noted for them.
pub fn all_names(ties: [Tie], person: Name) -> List<Name> { [person] + other_names(ties, person) }

// A note works both ways.
spec fn has_noted_names(found: [Name], ties: [Tie], person: Name) -> Bool {
  every tie in ties {
    if tie.kind == :other_name {
      (if tie.donor.key == person.key { found.any(it => it.key == tie.payer.key) })
        and (if tie.payer.key == person.key { found.any(it => it.key == tie.donor.key) })
    }
  }
}

// Picks one name for each person who has several noted: the one that the rest are other names of.
// It knows a name only by its letters, since "A. Lee" mustn't make one person of Ann and Amy.
pub type MainNames { by_letters: Map<Text, Name> }

pub fn MainNames.of(ties: [Tie]) -> MainNames {
  var main = MainNames { by_letters: Map() }
  for tie in ties {
    // Many people may go by "Anonymous".
    if tie.kind != :other_name
        or not tie.payer.can_be_addressed()
        or not tie.donor.can_be_addressed() {
      continue
    }

    (other, kept) = (main.name_for(tie.payer), main.name_for(tie.donor))
    for _, edit name in main.by_letters {
      if name.key == other.key { name = kept }
    }

    for name in [tie.payer, tie.donor] { main.by_letters[name.letters()] = kept }
  }

  main
}

pub fn MainNames.name_for(self, name: Name) -> Name { @by_letters.get(name.letters()) else name }

// Whether Ties notes these very names as one person's. It makes no guess, so they may share a card.
pub fn MainNames.have_one_main_name(self, a: Name, b: Name) -> Bool {
  @name_for(a).key == @name_for(b).key
}

// Each person once, under the first of their names that comes.
pub fn MainNames.once_each(self, people: [Name]) -> List<Name> {
  var first = Map<Text, Name>()
  for name in people { _ = first.get_or_insert(@name_for(name).key, name) }
  first.values()
}

// Whether two payers are very likely one, as a payout's and its item's may be. It's `pays_as`
// either way round, under any of the first one's noted names, unless a tie shows that they're two.
pub fn are_one_payer(ties: [Tie], a: Name, b: Name) -> Bool {
  all_names(ties, a).any(it => it.pays_as(b) or b.pays_as(it)) and not tells_apart(ties, a, b)
}

// These include the other names of their other names.
fn other_names(ties: [Tie], person: Name) -> List<Name> {
  claim has_noted_names([person] + result, ties, person)

  aliases = ties.filter(tie => tie.kind == :other_name)
  var found: List<Name> = [person], done = 0
  while done < found.size {
    invariant found.size > 0 and found[0] == person
    invariant done == 0 or has_noted_names(found, ties, person)

    near = direct_connections(aliases, found[done])
    for at, it in near {
      invariant found.size > 0 and found[0] == person
      invariant done == 0 or has_noted_names(found, ties, person)
      invariant every other in near[..at] { found.any(name => name.key == other.name.key) }

      if not found.any(name => name.key == it.name.key) { found.push(it.name) }
    }

    done += 1
  }

  found[1..]
}

fn Connection.reached_as(self, name: Name) -> Connection {
  Connection { ..self, name, stands_for: @name }
}

fn direct_connections(ties: [Tie], donor: Name) -> List<Connection> {
  payers = ties.filter(tie => tie.donor.is_like(donor))
  donors = ties.filter(tie => tie.payer.is_like(donor))
  payers.map(tie => Connection { name: tie.payer, tie })
    + donors.map(tie => Connection { name: tie.donor, tie })
}

// Someone, and everyone who's connected with them.
pub fn circle(ties: [Tie], person: Name) -> List<Name> {
  [person] + connections(ties, person).map(it => it.name)
}

pub fn spouses(ties: [Tie], donor: Name) -> List<Name> {
  near = all_names(ties, donor).flat_map(name => direct_connections(ties, name))
  near.filter(it => it.tie.kind == :spouse).map(it => it.name)
}

// Whether a tie shows that these are two people, however alike their names are.
pub fn tells_apart(ties: [Tie], a: Name, b: Name) -> Bool {
  ties.any(tie => {
    ends = (tie.payer.key, tie.donor.key)
    tie.kind != :other_name and (ends == (a.key, b.key) or ends == (b.key, a.key))
  })
}

pub fn employees(ties: [Tie], payer: Name) -> List<Name> {
  jobs = as_payer(ties, payer).filter(tie => tie.kind == :employer)
  names.without_repeats(jobs.map(tie => tie.donor))
}

// The people whose own foundation, fund or business this is.
pub fn owners(ties: [Tie], payer: Name) -> List<Name> {
  owned = as_payer(ties, payer).filter(tie => tie.kind is :foundation | :advised_fund | :business)
  owned.map(tie => tie.donor)
}

// The ties whose payer this is, under any name.
fn as_payer(ties: [Tie], payer: Name) -> List<Tie> {
  // A tie may have the payer's name spaced another way, or without its possessive.
  aliases = ties.filter(tie => tie.kind == :other_name)
  as_noted = names_in(aliases).filter(it => payer.pays_as(it) and not payer.is_like(it))
  known_as = [payer] + ([payer] + as_noted).flat_map(name => other_names(aliases, name))
  ties.filter(tie => known_as.any(name => name.pays_as(tie.payer)))
}

pub fn names_in(ties: [Tie]) -> List<Name> { ties.flat_map(tie => [tie.donor, tie.payer]) }

pub fn Connection.is_employer(self) -> Bool {
  @tie.kind == :employer and (@stands_for else @name) == @tie.payer
}

pub fn Tie.sentence(self) -> Text { "{@payer.text} is {@donor.text}’s {@kind.label}" }

// Whether the two say the same thing, however the names are written.
pub fn Tie.repeats(self, other: Tie) -> Bool {
  is_mutual = @kind is :spouse | :relative | :other_name
  is_forward = @payer.key == other.payer.key and @donor.key == other.donor.key
  is_backward = @payer.key == other.donor.key and @donor.key == other.payer.key
  @kind == other.kind and (is_forward or (is_mutual and is_backward))
}
