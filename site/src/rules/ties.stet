// The relationships by which one name can pay for another's promise.
import ./names { Name }

pub table Kind | label: Str {
  spouse       | "spouse"
  relative     | "relative"
  foundation   | "foundation"
  advised_fund | "donor-advised fund"
  business     | "business"
  employer     | "employer"
  other_name   | "other name"
}

// Reads as "`payer` is `donor`'s `kind`".
pub data Tie { payer: Name, kind: Kind, donor: Name }

// Someone whose money might be a donor's, and the tie that says so. If that's a tie of the donor's
// spouse, or is under their other name, then `through` has that name.
pub data Connection { name: Name, tie: Tie, through: Name? = none }

// A tie is followed both ways, since a foundation's promise may be kept by its founder.
pub fn connections(ties: [Tie], donor: Name) -> List<Connection> {
  claim every tie in ties {
    if tie.donor.key == donor.key { result.any(it => it.name == tie.payer and it.tie == tie) }
  }

  claim every tie in ties {
    if tie.payer.key == donor.key { result.any(it => it.name == tie.donor and it.tie == tie) }
  }

  direct = direct_connections(ties, donor)
  closest = direct.filter(it => it.tie.kind is :spouse | :other_name)
  indirect = closest.flat_map(close => {
    theirs = direct_connections(ties, close.name).filter(it => not it.name.is_like(donor))
    theirs.map(it => Connection { ..it, through: close.name })
  })

  direct + indirect
}

fn direct_connections(ties: [Tie], donor: Name) -> List<Connection> {
  payers = ties.filter(tie => tie.donor.is_like(donor))
  donors = ties.filter(tie => tie.payer.is_like(donor))
  payers.map(tie => Connection { name: tie.payer, tie })
    + donors.map(tie => Connection { name: tie.donor, tie })
}

// Someone, and everyone who's connected with them.
pub fn circle(ties: [Tie], person: Name) -> List<Name> {
  [person] + connections(ties, person).map(it => it.name)
}

pub fn spouses(ties: [Tie], donor: Name) -> List<Name> {
  direct_connections(ties, donor).filter(it => it.tie.kind == :spouse).map(it => it.name)
}

pub fn employees(ties: [Tie], payer: Name) -> List<Name> {
  jobs = ties.filter(tie => tie.kind == :employer and payer.pays_as(tie.payer))
  names.without_repeats(jobs.map(tie => tie.donor))
}

// The people whose own foundation, fund or business this is.
pub fn owners(ties: [Tie], payer: Name) -> List<Name> {
  owned = ties.filter(tie => tie.kind is :foundation | :advised_fund | :business)
  owned.filter(tie => payer.pays_as(tie.payer)).map(tie => tie.donor)
}

pub fn Connection.is_employer(self) -> Bool { @tie.kind == :employer and @name == @tie.payer }

pub fn Tie.sentence(self) -> Text { "{@payer.text} is {@donor.text}’s {@kind.label}" }

// Whether the two say the same thing, however the names are written.
pub fn Tie.repeats(self, other: Tie) -> Bool {
  is_mutual = @kind is :spouse | :relative | :other_name
  is_forward = @payer.key == other.payer.key and @donor.key == other.donor.key
  is_backward = @payer.key == other.donor.key and @donor.key == other.payer.key
  @kind == other.kind and (is_forward or (is_mutual and is_backward))
}
