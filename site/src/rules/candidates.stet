// The pledges that a receipt might fulfill, with the likeliest first.
import ./clues { Clue, Sum }
import ./hints { Spelling }
import ./ledger { Ledger }
import ./might_be
import ./money { Money }
import ./names { Name }
import ./payouts
import ./pledge { Pledge }
import ./receipt { Entry, PledgeId, Receipt, Verdict }
import ./ties { Connection, Tie }

// A pledge that still has something owing, with all its donor's names and everyone who might pay
// it. Unless it's a promised match, `employee_names` and `employee_circle` are empty.
pub type OpenPledge {
  pub readonly id: PledgeId,
  pub readonly pledge: Pledge,
  pub readonly donor_names: List<Name>,
  pub readonly connections: List<Connection>,
  pub readonly spellings: List<Spelling>,
  pub readonly employee_names: List<Name>,
  pub readonly employee_circle: List<Name>,
}
  claim @donor_names.size > 0 and @donor_names[0] == @pledge.terms.donor
  claim @donor_names.has(@pledge.terms.donor)
  claim every name in @donor_names { @spellings.any(it => it.letters == name.letters()) }
  claim if @pledge.terms.matching is some(employee) { @employee_names.has(employee) }

// `by_donor` has the pledges of each donor who has several, and `go_betweens` might pay any of
// them.
pub data OpenPledges {
  all: List<Frozen<OpenPledge>>,
  by_donor: List<Map<PledgeId, Pledge>>,
  go_betweens: List<Name>,
}

// An open pledge, and the clues that a receipt is for it. The pledge is shared, since an employer's
// may have hundreds of connections, and be beside hundreds of receipts.
pub data Candidate { open: Frozen<OpenPledge>, clues: List<Clue> }

pub table Strength | label: Str {
  strong           | "Strong fit"
  possible         | "Possible"
  long_shot        | "Long shot"
}

// A clue of this weight is enough to say whose money it is.
const identifying = 40

fn weight(clue: Clue) -> Int {
  match clue {
    :payer_is(:same) => 60
    :payer_is(:variant) => 55
    :payer_is_tied(it) if it.tie.kind == :employer => 10
    :payer_is_tied(it) if it.through is none and it.stands_for is none => 50
    :memo_says_match(_, is_tied) | :report_says_match(_, is_tied) => if is_tied { 0 } else { 45 }
    :payer_is_tied(_) | :memo_names(_) | :matches_their_gift => 40
    :amount_is(_) => 30
    :payer_is(:shared_surname) | :memo_has_surname => 20
    :payer_resembles(_) => 15
    :on_schedule(_) => 9
    :payer_is(_) | :payer_is_anonymous => 2
    // None of these is a reason to pay one promise before another.
    :amount_is_paid_ahead | :amount_is_sum(_) | :hint(_) => 0
  }
}

pub fn open_pledges(ledger: Ledger, known_ties: [Tie]) -> OpenPledges {
  claim result.are_those_of(ledger, known_ties)
  claim every id: PledgeId {
    open_on(result.all, id) == (ledger.pledges.get(id)?.outstanding() else 0)
  }

  var open = List<Frozen<OpenPledge>>()
  for id, pledge in ledger.pledges {
    invariant every it in open { it.is_from(ledger, known_ties) }
    invariant every done, it in ledger.pledges {
      _rest.has(done) or it.outstanding() == 0 or open.any(other => other.id == done)
    }

    invariant every it: PledgeId {
      open_on(open, it)
        == if _rest.has(it) { 0 } else { ledger.pledges.get(it)?.outstanding() else 0 }
    }

    if pledge.outstanding() == 0 { continue }
    donor_names = ties.all_names(known_ties, pledge.terms.donor)
    connections = ties.connections(known_ties, pledge.terms.donor)
    open.push(Frozen.of(OpenPledge {
      id,
      pledge,
      donor_names,
      connections,
      spellings: hints.spellings(donor_names, connections),
      employee_names: pledge.terms.matching.map(it => ties.all_names(known_ties, it)) else [],
      employee_circle: pledge.terms.matching.map(it => ties.circle(known_ties, it)) else [],
    }))
  }

  OpenPledges {
    all: open,
    by_donor: by_donor(open, ledger),
    go_betweens: payouts.go_betweens(ledger, known_ties),
  }
}

// "A. Lee" may be Ann or Amy, so a pledge can be in more than one of these. A donor who has other
// names may pay for the promises under just one of them, or for them all.
fn by_donor(open: [Frozen<OpenPledge>], ledger: Ledger) -> List<Map<PledgeId, Pledge>> {
  claim every it in open { it.is_grouped(result, ledger) }

  var groups = List<Map<PledgeId, Pledge>>()
  alone: List<List<Name>> = open.map(it => [it.pledge.terms.donor])
  donors = Set.of(alone + open.map(it => it.donor_names))
  for donor in donors {
    invariant every it in donors { _rest.has(it) or is_grouped(it, groups, ledger) }

    theirs = owed_by(donor, ledger)
    if theirs.size > 1 { groups.push(theirs) }
  }

  groups
}

fn owed_by(donor: [Name], ledger: Ledger) -> Map<PledgeId, Pledge> {
  claim are_owed_by(result, donor, ledger)

  var theirs = Map<PledgeId, Pledge>()
  for id, pledge in ledger.pledges {
    invariant every it, _ in theirs { not _rest.has(it) }
    invariant identical(
      theirs.values() + _rest.entry_list()
        .map(it => it.value)
        .filter(it => it.outstanding() > 0 and it.terms.donor.is_among(donor)),
      might_be.open_promises(donor, ledger),
    )

    if pledge.outstanding() > 0 and pledge.terms.donor.is_like_one_of(donor) { theirs[id] = pledge }
  }

  theirs
}

pub spec fn OpenPledge.is_grouped(self, groups: [Map<PledgeId, Pledge>], ledger: Ledger) -> Bool {
  is_grouped([@pledge.terms.donor], groups, ledger) and is_grouped(@donor_names, groups, ledger)
}

pub spec fn is_grouped(donor: [Name], groups: [Map<PledgeId, Pledge>], ledger: Ledger) -> Bool {
  might_be.open_promises(donor, ledger).size <= 1
    or any group in groups { are_owed_by(group, donor, ledger) }
}

pub spec fn are_owed_by(group: Map<PledgeId, Pledge>, donor: [Name], ledger: Ledger) -> Bool {
  identical(group.values(), might_be.open_promises(donor, ledger)) and every id, it in group {
    ledger.pledges.get(id) == it and it.outstanding() > 0 and it.terms.donor.is_among(donor)
  }
}

pub fn find(entry: Entry, open: OpenPledges) -> List<Candidate> {
  claim every shown in result {
    open.all.any(it => it.id == shown.open.id and it.pledge == shown.open.pledge)
  }

  // No pledge is shown twice, and an amount is never said to fit one that owes less.
  claim every id: PledgeId { owed_on(result, id) <= open_on(open.all, id) }
  claim have_room_for(result, entry.receipt)

  // A receipt that might be for a pledge is always shown beside it.
  claim every it in open.all {
    if it.might_be_paid_by(entry) { result.any(shown => shown.open.pledge == it.pledge) }
  }

  // One that might be anyone's is shown beside them all.
  claim if might_be.from_one_of(entry, open.go_betweens) {
    every it in open.all { result.any(shown => shown.open.pledge == it.pledge) }
  }

  // One that's the sum of several is shown beside those.
  claim every theirs in open.by_donor {
    every sum in clues.sums_that_fit(entry.receipt, theirs) {
      every it in open.all {
        if sum.parts.has(it.id) { result.any(shown => shown.open.pledge == it.pledge) }
      }
    }
  }

  receipt = entry.receipt
  sums = open.by_donor.flat_map(theirs => clues.sums_that_fit(receipt, theirs))
  might_be_payout = payouts.might_be_next(entry, open.go_betweens)
  texts = hints.unspaced(entry)
  var found = List<Candidate>()
  for at, it in open.all {
    invariant every done in open.all[..at] {
      if might_be_payout
          or done.might_be_paid_by(entry)
          or sums.any(sum => sum.parts.has(done.id)) {
        found.any(shown => shown.open.pledge == done.pledge)
      }
    }

    evidence = it.clues_in(entry, sums, texts, might_be_payout)
    if not evidence.is_empty() { found.push(Candidate { open: it, clues: evidence }) }
  }

  // Between equals, the one that has been due for longest comes first.
  found.sorted_by(it => (-it.score(), it.next_due()))
}

// In the order that the pledge's card gives them. The last three are worked out once for a receipt.
fn OpenPledge.clues_in(
  self,
  entry: Entry,
  sums: [Sum],
  texts: [Text],
  might_be_payout: Bool,
) -> List<Clue> {
  claim if might_be_payout
      or sums.any(sum => sum.parts.has(@id))
      or (identical(texts, hints.unspaced(entry)) and @might_be_paid_by(entry)) {
    result.size > 0
  }

  claim if result.any(clue => clue is :amount_is(_)) {
    entry.receipt.amount <= @pledge.outstanding()
  }

  receipt = entry.receipt
  var found = clues.about_payer(receipt, @pledge.terms.donor, @connections)
  if clues.about_match(receipt, @pledge, @employee_names, @employee_circle) is some(clue) {
    found.push(clue)
  }

  if clues.about_amount(receipt, @pledge) is some(clue) { found.push(clue) }
  if sums.first_where(sum => sum.parts.has(@id)) is some(sum) { found.push(:amount_is_sum(sum)) }
  hints.add_to(edit found, hints.about(self, entry, texts, might_be_payout))

  // A date supports other clues, but something is always due, so it's nothing by itself.
  if not found.is_empty() and clues.timing(receipt, @pledge) is some(clue) { found.push(clue) }
  found
}

// The candidates whose cards stay in sight, however many there are. Of the sums that the receipt is
// equal to, that's just the first.
pub fn never_hidden(found: [Candidate]) -> Set<PledgeId> {
  summed = found.filter_map(it => it.sum()).first()?.parts else []
  pointed_to = found.filter(it => {
    it.is_named_match() or it.clues.any(clue => clue is :hint(hint) and hint.is_never_hidden())
  })

  Set.of(summed + pointed_to.map(it => it.open.id))
}

pub spec fn OpenPledges.are_those_of(self, ledger: Ledger, known_ties: [Tie]) -> Bool {
  are_right = every it in @all {
    it.is_from(ledger, known_ties) and it.is_grouped(@by_donor, ledger)
  }

  are_right
    and payouts.has_go_betweens(@go_betweens, ledger, known_ties)
    and every id, pledge in ledger.pledges {
      if pledge.outstanding() > 0 { @all.any(it => it.id == id) }
    }
}

pub spec fn OpenPledge.is_from(self, ledger: Ledger, known_ties: [Tie]) -> Bool {
  ledger.pledges.get(@id) == @pledge
    and ties.all_names(known_ties, @pledge.terms.donor) returns _
    and identical(@donor_names, ties.all_names(known_ties, @pledge.terms.donor))
    and ties.connections(known_ties, @pledge.terms.donor) returns _
    and @connections == ties.connections(known_ties, @pledge.terms.donor)
}

// What these say is owed on a pledge. One that's among them twice counts twice.
pub spec fn owed_on(shown: [Candidate], id: PledgeId) -> Money {
  shown.sum(it => if it.open.id == id { it.open.pledge.outstanding() } else { 0 })
}

pub spec fn open_on(open: [Frozen<OpenPledge>], id: PledgeId) -> Money {
  open.sum(it => if it.id == id { it.pledge.outstanding() } else { 0 })
}

pub spec fn have_room_for(shown: [Candidate], receipt: Receipt) -> Bool {
  every it in shown {
    if it.has_fitting_amount() { receipt.amount <= it.open.pledge.outstanding() }
  }
}

pub spec fn OpenPledge.might_be_paid_by(self, entry: Entry) -> Bool {
  receipt = entry.receipt
  might_be.under_name(entry, @pledge.terms.donor)
    or (any name in @donor_names { might_be.under_name(entry, name) })
    or might_be.was_in_items(entry, @pledge.terms.donor)
    or (any it in @connections { might_be.from_tied(receipt, it.name, it.tie) })
    or might_be.promised_match(receipt, @pledge)
    or might_be.expected_amount(receipt, @pledge)
}

pub fn Candidate.score(self) -> Int { @clues.sum(weight) }

pub fn Candidate.next_due(self) -> Int { @open.pledge.next_installment()?.due.day_number() else 0 }

pub fn Candidate.is_owing_after(self, verdict: Verdict) -> Bool {
  verdict.toward(@open.id) < @open.pledge.outstanding()
}

pub fn Candidate.has_fitting_amount(self) -> Bool { @clues.any(clue => clue is :amount_is(_)) }

// Whether the amount fits if it's paid ahead, on this promise alone or on several.
pub fn Candidate.fits_if_paid_ahead(self) -> Bool {
  @clues.any(clue => clue is :amount_is_paid_ahead | :amount_is_sum(_))
}

pub fn Candidate.sum(self) -> Sum? {
  for clue in @clues {
    if clue is :amount_is_sum(sum) { return sum }
  }

  none
}

// Whether the payer is known to be the donor, or someone who gives on their behalf.
pub fn Candidate.is_known_payer(self) -> Bool {
  @clues.any(clue => clue is :payer_is(_) | :payer_is_tied(_) and weight(clue) >= identifying)
}

pub fn Candidate.has_payers_name(self) -> Bool {
  @clues.any(clue => clue is :payer_is(:same | :variant))
}

pub fn Candidate.is_named_in_memo(self) -> Bool { @clues.any(clue => clue is :memo_names(_)) }

// The memo has one of the donor's own names, and not just that of someone who's tied to them.
pub fn Candidate.is_itself_named_in_memo(self) -> Bool {
  @open.donor_names.any(name => @clues.has(:memo_names(name)))
}

// Whether this is a promised match, and the memo says that it matches the same employee.
pub fn Candidate.is_named_match(self) -> Bool {
  @clues.any(clue => clue is :memo_says_match(_, _) | :report_says_match(_, _))
}

// Whether this is the promise of a match for someone who shares a surname with any of an employee's
// names, or is tied to them.
pub fn Candidate.is_match_for_kin_of(self, known_as: [Name]) -> Bool {
  known_as.any(name => {
    @open.employee_names.any(it => it.shares_a_surname_with(name))
      or @open.employee_circle.any(it => name.pays_as(it))
  })
}

pub fn Candidate.is_reported_match(self) -> Bool {
  @clues.any(clue => clue is :report_says_match(_, _))
}

// A payer who's tied to the employee, as another employer is, may be making a match of their own.
// So their memo holds this promise's reminder, but doesn't suggest paying it.
pub fn Candidate.is_likely_match(self) -> Bool {
  @clues.any(clue => clue is :memo_says_match(_, false) | :report_says_match(_, false))
}

// Whether such a memo is all that points here, which leaves a new gift in no doubt.
pub fn Candidate.is_only_anothers_match(self) -> Bool {
  @clues.all(clue => clue is :memo_says_match(_, true) | :on_schedule(_))
}

pub fn Candidate.shares_a_surname(self) -> Bool {
  @clues.any(clue => clue is :payer_is(:shared_surname) | :payer_resembles(_) | :memo_has_surname)
}

pub fn Candidate.is_from_employer(self) -> Bool {
  @clues.any(clue => clue is :payer_is_tied(it) and it.is_employer())
    or @clues.has(:matches_their_gift)
}

// An employer's money is seldom the employee's own, however well the rest fits.
pub fn Candidate.strength(self) -> Strength {
  if @is_known_payer() and @has_fitting_amount() { return :strong }
  if @score() >= identifying { :possible } else { :long_shot }
}
