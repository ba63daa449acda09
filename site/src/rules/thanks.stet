// Whom to thank. Several people may be thanked for one receipt, and nothing here changes a total.
import ./ledger { Ledger }
import ./names { Name }
import ./receipt { Receipt, ReceiptId, Verdict }
import ./ties { Tie }

// The people behind a verdict, then the payer, and then their spouses.
pub fn usual_names(
  receipt: Receipt,
  verdict: Verdict,
  ledger: Ledger,
  known_ties: [Tie],
) -> List<Name> {
  var people = List<Name>()
  for payment in verdict.payments {
    pledge = ledger.pledges.get(payment.pledge) else continue
    people.push(pledge.terms.donor)
    if pledge.terms.matching is some(employee) { people.push(employee) }
  }

  people += verdict.matches.map(it => it.employee)
  if people.is_empty() { people = ties.owners(known_ties, receipt.payer) }
  if not receipt.payer.is_anonymous() { add_if_new(edit people, receipt.payer) }
  for spouse in people.flat_map(it => ties.spouses(known_ties, it)) {
    add_if_new(edit people, spouse)
  }

  names.without_repeats(people)
}

fn add_if_new(edit people: List<Name>, name: Name) {
  if not people.any(it => it.is_like(name)) { people.push(name) }
}

// How someone had a hand in a receipt.
pub type Role = gave | kept_promise | was_matched | shared

pub data Gift { key id: ReceiptId, receipt: Receipt, role: Role, others: List<Name> }
pub data Person { name: Name, gifts: List<Gift> }

// Those who have been thanked, or else those who are still to be, each with their receipts.
pub fn people(ledger: Ledger, is_thanked: Bool) -> List<Person> {
  var by_key = Map<Text, Person>()
  for id, entry in ledger.entries {
    verdict = entry.verdict else continue
    for name in verdict.to_thank {
      if entry.has_thanked(name) != is_thanked { continue }
      others = verdict.to_thank.filter(it => it.key != name.key)
      gift = Gift {
        id,
        receipt: entry.receipt,
        role: role(name, entry.receipt, verdict, ledger),
        others,
      }

      by_key.get_or_insert(name.key, Person { name, gifts: [] }).gifts.push(gift)
    }
  }

  by_key.values().sorted_by(it => it.name.key)
}

fn role(name: Name, receipt: Receipt, verdict: Verdict, ledger: Ledger) -> Role {
  kept = verdict.payments.map(it => ledger.pledges[it.pledge].terms)
  if receipt.payer.is_like(name) { return :gave }
  if kept.any(it => it.donor.is_like(name)) { return :kept_promise }
  if kept.any(it => it.matching?.is_like(name) == true) { return :was_matched }
  if verdict.matches.any(it => it.employee.is_like(name)) { :was_matched } else { :shared }
}

// The receipts that someone is still to be thanked for. Each is here once, however many share it.
pub fn unthanked(ledger: Ledger) -> List<Receipt> {
  entries = ledger.entries.values()
    .filter(it => it.verdict?.to_thank.any(name => not it.has_thanked(name)) == true)
  entries.map(it => it.receipt)
}
