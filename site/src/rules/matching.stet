// Whose gifts an employer's receipt might be matching.
import ./ledger { Ledger }
import ./money { Money }
import ./names { Name }
import ./receipt { Receipt }
import ./ties { Tie }

// `unmatched` is what the employee has given that no employer has yet matched or promised to.
pub data Employee { name: Name, unmatched: Money, is_in_memo: Bool }

pub fn says_match(receipt: Receipt) -> Bool {
  receipt.memo.words.any(word => word is "match" | "matches" | "matching" | "matched")
}

// The payer's known employees, and any donor who's named by a memo that calls itself a match.
pub fn employees(receipt: Receipt, ledger: Ledger, known_ties: [Tie]) -> List<Employee> {
  var people = ties.employees(known_ties, receipt.payer)
  if says_match(receipt) {
    // A memo doesn't tell father from son, so it means the one who's known to work there.
    named = people.filter(it => it.is_spelled_out_in(receipt.memo.name_words))
    for donor in donors(ledger) {
      if not donor.is_spelled_out_in(receipt.memo.name_words) { continue }
      if named.any(it => it.is_namesake_of(donor)) { continue }
      is_new =
        not receipt.payer.pays_as(donor) and not people.any(it => donor.is_like_in_any_spacing(it))
      if is_new { people.push(donor) }
    }
  }

  found = people.map(name => Employee {
    name,
    unmatched: unmatched(name, ledger),
    is_in_memo: name.is_spelled_out_in(receipt.memo.name_words),
  })

  found.sorted_by(it => (not it.is_in_memo, -it.unmatched.units))
}

// Everyone who has promised or paid anything.
pub fn donors(ledger: Ledger) -> List<Name> {
  promisers = ledger.pledges.values().map(it => it.terms.donor)
  names.without_repeats(promisers + ledger.entries.values().map(it => it.receipt.payer))
}

fn unmatched(employee: Name, ledger: Ledger) -> Money {
  var left: Money = 0
  for _, pledge in ledger.pledges {
    if pledge.terms.donor.is_like(employee) { left += pledge.paid }
    if pledge.terms.matching?.is_like(employee) == true { left -= pledge.counted() }
  }

  for _, entry in ledger.entries {
    verdict = entry.verdict else continue
    if entry.receipt.payer.pays_as(employee) { left += entry.new_gift() }
    left -= verdict.matches.filter(it => it.employee.is_like(employee)).sum(it => it.amount)
  }

  max(left, 0)
}
