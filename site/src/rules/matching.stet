// Whose gifts an employer's receipt might be matching.
import ./ledger { Ledger }
import ./money { Money }
import ./names { Name }
import ./receipt { Receipt }
import ./ties { MainNames, Tie }

// `known_as` has all the employee's names, and `unmatched` is what they've given that no employer
// has yet matched or promised to.
pub data Employee { name: Name, known_as: List<Name>, unmatched: Money, is_in_memo: Bool }

pub fn says_match(receipt: Receipt) -> Bool { receipt.memo.words.any(word => is_match(word)) }

// Whether the memo calls it a match for anything, as "Matching gift for Cy Wu" does.
pub fn says_match_for(receipt: Receipt) -> Bool {
  at = receipt.memo.words.find_where(word => is_match(word)) else return false
  receipt.memo.words[at..].has("for")
}

fn is_match(word: Str) -> Bool { word is "match" | "matches" | "matching" | "matched" }

// The payer's known employees, and any donor who's named by a memo that calls itself a match. A
// match from a payout's report is for just the one whom that names.
pub fn employees(receipt: Receipt, ledger: Ledger, known_ties: [Tie]) -> List<Employee> {
  var people = ties.employees(known_ties, receipt.payer)
  if receipt.memo.employee is some(reported) {
    name = as_known(reported, people, ledger)
    known_as = ties.all_names(known_ties, name)
    return [Employee { name, known_as, unmatched: unmatched(known_as, ledger), is_in_memo: true }]
  }

  words = receipt.memo.name_words

  if says_match(receipt) {
    // A memo doesn't tell father from son, so it means the one who's known to work there.
    named = people.filter(it => it.is_spelled_out_in(words))
    noted = ties.names_in(known_ties.filter(it => it.kind == :other_name))
    named_otherwise =
      noted.filter(it => it.is_spelled_out_in(words)).flat_map(it => ties.all_names(known_ties, it))
    for donor in donors(ledger) {
      if not donor.is_spelled_out_in(words) and not donor.is_like_one_of(named_otherwise) {
        continue
      }

      if named.any(it => it.is_namesake_of(donor)) { continue }
      is_new = ties.all_names(known_ties, donor).all(name => {
        not receipt.payer.pays_as(name) and not people.any(it => name.is_like_in_any_spacing(it))
      })

      if is_new { people.push(donor) }
    }
  }

  found = MainNames.of(known_ties).once_each(people).map(name => {
    known_as = ties.all_names(known_ties, name)
    is_in_memo = known_as.any(it => it.is_spelled_out_in(words))
    Employee { name, known_as, unmatched: unmatched(known_as, ledger), is_in_memo }
  })

  found.sorted_by(it => (not it.is_in_memo, -it.unmatched.units))
}

// The name as the ties or the pledges have it, so that one person isn't thanked under two. If it
// may be any of several, it stays as it's written.
fn as_known(written: Name, employees: [Name], ledger: Ledger) -> Name {
  var alike = employees.filter(it => written.pays_as(it))
  for _, pledge in ledger.pledges {
    if written.pays_as(pledge.terms.donor) { alike.push(pledge.terms.donor) }
    if pledge.terms.matching is some(it) and written.pays_as(it) { alike.push(it) }
  }

  [only] = names.without_repeats(alike) else return written
  only
}

// Everyone who has promised or paid anything.
pub fn donors(ledger: Ledger) -> List<Name> {
  promisers = ledger.pledges.values().map(it => it.terms.donor)
  names.without_repeats(promisers + ledger.entries.values().map(it => it.receipt.payer))
}

fn unmatched(known_as: [Name], ledger: Ledger) -> Money {
  var left: Money = 0
  for _, pledge in ledger.pledges {
    if pledge.terms.donor.is_like_one_of(known_as) { left += pledge.paid }
    if pledge.terms.matching?.is_like_one_of(known_as) == true { left -= pledge.counted() }
  }

  for _, entry in ledger.entries {
    verdict = entry.verdict else continue
    if known_as.any(it => entry.receipt.payer.pays_as(it)) { left += entry.new_gift() }
    left -= verdict.matches.filter(it => it.employee.is_like_one_of(known_as)).sum(it => it.amount)
  }

  max(left, 0)
}
