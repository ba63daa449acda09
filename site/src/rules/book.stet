// Everything that's saved about one appeal.
import json { Json }
import ./ledger { Ledger, Refusal }
import ./matching
import ./money { Amount, Money }
import ./names { Name }
import ./pledge { Terms }
import ./receipt { PledgeId, ReceiptId }
import ./reminders
import ./sheet { Record }
import ./ties { MainNames, Tie }

pub table Currency | code: Str {
  usd              | "USD"
  eur              | "EUR"
  gbp              | "GBP"
  cad              | "CAD"
  aud              | "AUD"
  nzd              | "NZD"
  chf              | "CHF"
  inr              | "INR"
}

pub data Appeal { title: Text, goal: Amount? = none, currency: Currency = :usd }

// `imported` has the rows of every sheet so far as they were read, but for their other cells,
// whatever has become of them since.
pub data Book {
  appeal: Appeal,
  ledger: Ledger,
  ties: List<Tie>,
  is_sample: Bool = false,
  imported: List<Record> = [],
}

pub Book is Json

pub fn Book.new(appeal: Appeal) -> Book { Book { appeal, ledger: Ledger(), ties: [] } }

pub fn Book.add_tie(edit self, tie: Tie) {
  if not @ties.any(other => other.repeats(tie)) { @ties.push(tie) }
}

// Most clues go by name, so the receipts that hold the donor's reminders are found before one is
// corrected.
pub fn Book.revise_pledge(edit self, id: PledgeId, terms: Terms) {
  claim if succeeds {
    @ledger.raised() == old @ledger.raised() + terms.amount - (old @ledger).pledges[id].terms.amount
  }

  was = copy (@ledger.pledges.get(id)?.terms else fail Refusal.gone)
  is_renamed = was.donor != terms.donor or was.matching != terms.matching
  holding: List<ReceiptId> = if is_renamed {
    reminders.holding(was.donor, @ledger, @ties)
  } else {
    []
  }

  @ledger.revise_pledge(id, terms)
  if is_renamed { @ledger.follow_correction(was.donor, terms.donor, holding) }
}

// Marks each of this person's names that the receipt has, so that the mark outlasts the note that
// they're one.
pub fn Book.set_thanked(edit self, id: ReceiptId, person: Name, is_thanked: Bool) {
  claim @ledger.raised() == old @ledger.raised()

  entry = copy (@ledger.entries.get(id) else fail Refusal.gone)
  main = MainNames.of(@ties)
  for name in (entry.verdict?.to_thank else []) + entry.thanked {
    if main.have_one_main_name(name, person) { @ledger.set_thanked(id, name, is_thanked) }
  }
}

// Every name in the book, for a field to offer.
pub fn Book.known_names(self) -> List<Name> {
  tied = ties.names_in(@ties)
  itemized = @ledger.payouts.values().map(it => it.entry.receipt.payer)
  names.without_repeats(matching.donors(@ledger) + tied + itemized).sorted_by(name => name.key)
}

// What has been called a new gift from this donor, or from anyone who gives on their behalf. A
// pledge that's entered late may have been partly paid by it.
pub fn Book.new_gifts_from(self, donor: Name) -> Money {
  connections = ties.connections(@ties, donor).filter(it => not it.is_employer())
  payers = [donor] + connections.map(it => it.name)
  var given: Money = 0
  for _, entry in @ledger.entries {
    if entry.new_gift() > 0 and payers.any(it => entry.receipt.payer.pays_as(it)) {
      given += entry.new_gift()
    }
  }

  given
}

// Whether the donor has a pledge of this amount, which may be the same one written another way.
pub fn Book.has_pledge_like(self, terms: Terms) -> Bool {
  known_as = ties.all_names(@ties, terms.donor)
  @ledger.pledges.any((_, it) => {
    it.terms.amount == terms.amount
      and it.terms.matching?.key == terms.matching?.key
      and it.terms.donor.is_like_one_of(known_as)
  })
}
