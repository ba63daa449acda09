// A hint is a clue that holds a donor's reminders, and links nothing. It adds no weight to a
// promise.
import ./candidates { OpenPledge }
import ./clues { Clue }
import ./might_be
import ./names { Name }
import ./receipt { Entry, Receipt }
import ./ties { Connection }

pub type Hint =
  // The link may be the very mistake that the receipt was reopened for.
  | was_linked
  // So may a report be, for a payout that was put back together.
  | was_in_items(Name)
  | has_letters_of(Name)
  | resembles_other_name(Name)
  | payer_is_go_between
  // The pledge may have been moved to someone else, and not just respelled.
  | was_kept_beside

// Adds to a card's clues those of the hints that it needs.
pub fn add_to(edit said: List<Clue>, found: [Hint]) {
  // No hold is lost by leaving one out.
  claim said.is_empty() == ((old said).is_empty() and found.is_empty())
  claim every clue in said { (old said).has(clue) or clue is :hint(_) }

  for at, hint in found {
    invariant said.is_empty() == ((old said).is_empty() and at == 0)

    if hint.is_needed_after(said) { said.push(:hint(hint)) }
  }
}

// The thinner a hint is, the less else there has to be before it's worth saying.
fn Hint.is_needed_after(self, said: [Clue]) -> Bool {
  match self {
    :was_linked | :was_in_items(_) | :payer_is_go_between => true
    :has_letters_of(_) | :resembles_other_name(_) => said.all(clue => clue.could_be_anyones())
    :was_kept_beside => said.is_empty()
  }
}

// Whether its card stays in sight, however many others come first.
pub table Hint.is_never_hidden(self) -> Bool {
  :was_linked or :was_in_items(_) or :has_letters_of(_) or :was_kept_beside => true
  :resembles_other_name(_) or :payer_is_go_between                          => false
}

// All the hints that a receipt has for a pledge, in the order that a card gives them. `texts` are
// the receipt's own, unspaced.
pub fn about(open: OpenPledge, entry: Entry, texts: [Text], might_be_payout: Bool) -> List<Hint> {
  known_as = open.donor_names
  var found = List<Hint>()
  if entry.linked_to.any(name => name.is_like_one_of(known_as)) { found.push(:was_linked) }
  if entry.in_items is some(people)
      and among_items(people, open.pledge.terms.donor, open.connections) is some(name) {
    found.push(:was_in_items(name))
  }

  if run_together(texts, open.spellings) is some(name) { found.push(:has_letters_of(name)) }
  if other_name_in(entry.receipt, known_as) is some(name) {
    found.push(:resembles_other_name(name))
  }

  if might_be_payout { found.push(:payer_is_go_between) }
  if entry.kept_beside is some(donors) and donors.any(name => name.is_like_one_of(known_as)) {
    found.push(:was_kept_beside)
  }

  found
}

// The donor, or else someone who's tied to them, if they were in a payout's items.
fn among_items(in_items: [Name], donor: Name, connections: [Connection]) -> Name? {
  claim if might_be.was_linked(in_items, donor) { result is not none }

  if in_items.first_where(it => it.pays_as(donor)) is some(name) { return name }
  in_items.first_where(it => connections.any(tied => it.pays_as(tied.name)))
}

// One of the donor's other names that the receipt has some of. `known_as` has their own name, and
// then those.
fn other_name_in(receipt: Receipt, known_as: [Name]) -> Name? {
  claim if not receipt.payer.is_anonymous()
      and any name in known_as[1..] { might_be.from_donor(receipt, name) } {
    result is not none
  }

  known_as[1..].first_where(it => {
    clues.about_payer(receipt, it, []).any(clue => clue != :payer_is_anonymous)
  })
}

// One way that a name may be written without its spaces.
pub data Spelling { name: Name, letters: Text }

// Those of the donor's names, and of everyone who's tied to them other than by a job.
pub fn spellings(known_as: [Name], connections: [Connection]) -> List<Spelling> {
  claim every name in known_as { result.any(it => it.letters == name.letters()) }

  tied = connections.filter(it => it.tie.kind != :employer).map(it => it.name)
  (known_as + tied).flat_map(name => name.spellings().map(letters => Spelling { name, letters }))
}

// Each text of a receipt that a name may be in, without its spaces.
pub fn unspaced(entry: Entry) -> List<Text> {
  in_items = (entry.in_items else []).map(it => it.letters())
  [entry.receipt.payer.letters(), entry.receipt.memo.words.join("")] + in_items
}

// A name that's whole in one of these texts, whatever runs on before or after it.
fn run_together(texts: [Text], written: [Spelling]) -> Name? {
  written.first_where(it => texts.any(text => text.contains(it.letters)))?.name
}
