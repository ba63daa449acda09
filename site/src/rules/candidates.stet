// The pledges that a receipt might fulfill, with the likeliest first.
import ./clues { Clue }
import ./ledger { Ledger }
import ./pledge { Pledge }
import ./receipt { PledgeId, Receipt }
import ./ties { Connection, Tie }

// A pledge that still has something owing, with everyone who might pay it.
pub data OpenPledge { id: PledgeId, pledge: Pledge, connections: List<Connection> }

pub data Candidate { key id: PledgeId, pledge: Pledge, clues: List<Clue> }

pub table Strength | label: Str {
  strong           | "Strong fit"
  possible         | "Possible"
  long_shot        | "Long shot"
}

// A clue of this weight is enough to say whose money it is.
const identifying = 40

fn weight(clue: Clue) -> Int {
  match clue {
    :payer_is(:same) => 60
    :payer_is(:variant) => 55
    :payer_is_tied(it) if it.tie.kind == :employer => 10
    :payer_is_tied(it) if it.through is none => 50
    :payer_is_tied(_) | :memo_names(_) => 40
    :amount_is(_) => 30
    :payer_is(:shared_surname) | :memo_has_surname => 20
    :payer_resembles(_) => 15
    :on_schedule(_) => 9
    :payer_is(_) | :payer_is_anonymous => 2
  }
}

pub fn open_pledges(ledger: Ledger, known_ties: [Tie]) -> List<OpenPledge> {
  var open = List<OpenPledge>()
  for id, pledge in ledger.pledges {
    if pledge.outstanding() == 0 { continue }
    open.push(OpenPledge {
      id,
      pledge,
      connections: ties.connections(known_ties, pledge.terms.donor),
    })
  }

  open
}

pub fn find(receipt: Receipt, open: [OpenPledge]) -> List<Candidate> {
  var found = List<Candidate>()
  for it in open {
    var evidence = clues.about_payer(receipt, it.pledge.terms.donor, it.connections)
    if clues.amount_fit(receipt, it.pledge) is some(fit) { evidence.push(:amount_is(fit)) }

    // A date supports other clues, but something is always due, so it's nothing by itself.
    if evidence.is_empty() { continue }
    if clues.timing(receipt, it.pledge) is some(clue) { evidence.push(clue) }
    found.push(Candidate { id: it.id, pledge: it.pledge, clues: evidence })
  }

  // Between equals, the one that has been due for longest comes first.
  found.sorted_by(it => (-it.score(), it.pledge.next_installment()?.due.day_number() else 0))
}

pub fn Candidate.score(self) -> Int { @clues.sum(weight) }

pub fn Candidate.has_fitting_amount(self) -> Bool { @clues.any(clue => clue is :amount_is(_)) }

// Whether the payer is known to be the donor, or someone who gives on their behalf.
pub fn Candidate.is_known_payer(self) -> Bool {
  @clues.any(clue => clue is :payer_is(_) | :payer_is_tied(_) and weight(clue) >= identifying)
}

pub fn Candidate.is_named_in_memo(self) -> Bool { @clues.any(clue => clue is :memo_names(_)) }

pub fn Candidate.shares_a_surname(self) -> Bool {
  @clues.any(clue => clue is :payer_is(:shared_surname) | :payer_resembles(_) | :memo_has_surname)
}

pub fn Candidate.is_from_employer(self) -> Bool {
  @clues.any(clue => clue is :payer_is_tied(it) and it.is_employer())
}

// An employer's money is seldom the employee's own, however well the rest fits.
pub fn Candidate.strength(self) -> Strength {
  if @is_known_payer() and @has_fitting_amount() { return :strong }
  if @score() >= identifying { :possible } else { :long_shot }
}
