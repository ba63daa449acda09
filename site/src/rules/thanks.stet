// Whom to thank. Several people may be thanked for one receipt, and nothing here changes a total.
import ./ledger { Ledger }
import ./money { Amount, Money }
import ./names { Name }
import ./receipt { Entry, Receipt, ReceiptId, Verdict }
import ./ties { MainNames, Tie }

part proofs/thanks

// The people behind a verdict, then the payer, and then their spouses, but nobody who's anonymous.
pub fn usual_names(
  receipt: Receipt,
  verdict: Verdict,
  ledger: Ledger,
  known_ties: [Tie],
) -> List<Name> {
  var people = List<Name>()
  for payment in verdict.payments {
    pledge = ledger.pledges.get(payment.pledge) else continue
    people.push(pledge.terms.donor)
    if pledge.terms.matching is some(employee) { people.push(employee) }
  }

  people += verdict.matches.map(it => it.employee)
  if people.is_empty() { people = ties.owners(known_ties, receipt.payer) }
  people.retain(it => it.can_be_addressed())
  payer = receipt.payer.spaced_as_one_of(people + ties.names_in(known_ties))
  if receipt.payer.can_be_addressed() { add_if_new(edit people, payer, known_ties) }
  for spouse in people.flat_map(it => ties.spouses(known_ties, it)) {
    if spouse.can_be_addressed() { add_if_new(edit people, spouse, known_ties) }
  }

  MainNames.of(known_ties).once_each(people.map(it => if it == payer { receipt.payer } else { it }))
}

fn add_if_new(edit people: List<Name>, name: Name, known_ties: [Tie]) {
  known_as = ties.all_names(known_ties, name)
  if not people.any(
    it => it.is_like_one_of(known_as) and not ties.tells_apart(known_ties, it, name)
  ) {
    people.push(name)
  }
}

// How someone had a hand in a receipt.
pub type Role = gave | kept_promise | was_matched | shared

pub data Gift { key id: ReceiptId, receipt: Receipt, role: Role, others: List<Name> }
pub data Person { name: Name, gifts: List<Gift> }

// Those who have been thanked, or else those who are still to be, each with their receipts. Someone
// who has several noted names is listed once, under their main one.
pub fn people(ledger: Ledger, main: MainNames, is_thanked: Bool) -> List<Person> {
  // Nobody whom a verdict names is left out.
  claim every id, entry in ledger.entries {
    every name in named_by(entry) {
      if is_marked(name, entry, main) == is_thanked {
        result.any(it => it.is_listed_for(main.name_for(name), id))
      }
    }
  }

  // Nobody is listed for a receipt whose verdict doesn't name them.
  claim every person in result { person.is_rightly_listed(ledger, main, is_thanked) }

  var by_key = Map<Text, Person>()
  for id, entry in ledger.entries {
    invariant every key, person in by_key {
      person.name.key == key and person.is_rightly_listed(ledger, main, is_thanked)
    }

    invariant every done, it in ledger.entries {
      _rest.has(done) or has_all(by_key, done, it, named_by(it), main, is_thanked)
    }

    verdict = entry.verdict else continue
    spec before = by_key
    for at, name in verdict.to_thank {
      invariant every key, person in by_key {
        person.name.key == key and person.is_rightly_listed(ledger, main, is_thanked)
      }

      invariant every key: Text {
        every other: ReceiptId {
          if has_gift(before, key, other) { has_gift(by_key, key, other) }
        }
      }

      invariant has_all(by_key, id, entry, verdict.to_thank[..at], main, is_thanked)

      if has_thanked(entry, name, main) != is_thanked { continue }

      // A saved verdict can name someone twice.
      listed = main.name_for(name)
      if by_key.get(listed.key)?.gifts.last()?.id == id { continue }
      others = verdict.to_thank.map(it => main.name_for(it)).filter(it => it.key != listed.key)
      gift = Gift {
        id,
        receipt: entry.receipt,
        role: role(name, entry.receipt, verdict, ledger, main),
        others: names.without_repeats(others),
      }

      by_key.get_or_insert(listed.key, Person { name: listed, gifts: [] }).gifts.push(gift)
    }
  }

  by_key.values().sorted_by(it => it.name.key)
}

fn has_thanked(entry: Entry, name: Name, main: MainNames) -> Bool {
  entry.thanked.any(it => main.have_one_main_name(it, name))
}

fn role(name: Name, receipt: Receipt, verdict: Verdict, ledger: Ledger, main: MainNames) -> Role {
  kept = verdict.payments.map(it => ledger.pledges[it.pledge].terms)
  matched = kept.filter_map(it => it.matching) + verdict.matches.map(it => it.employee)
  if is_thanked_as(receipt.payer, name, verdict, main) { return :gave }
  if kept.any(it => is_thanked_as(it.donor, name, verdict, main)) { return :kept_promise }
  if matched.any(it => is_thanked_as(it, name, verdict, main)) { :was_matched } else { :shared }
}

// A name that's like theirs stands for them only if they aren't thanked under their own.
fn is_thanked_as(person: Name, name: Name, verdict: Verdict, main: MainNames) -> Bool {
  if verdict.to_thank.any(it => main.have_one_main_name(it, person)) {
    return main.have_one_main_name(name, person)
  }

  person.is_like_in_any_spacing(name)
}

// The receipts that someone is still to be thanked for, and what they come to.
pub data Summary { receipts: Int, worth: Money }

pub fn unthanked(ledger: Ledger, main: MainNames) -> Summary {
  // Each is counted once, however many people share it.
  claim result.receipts == ledger.entries.values().count(it => lists_someone(it, main, false))
  claim result.worth == worth_of_listed(ledger, main, false)
  claim 0 <= result.worth <= ledger.received()

  amounts = listed_amounts(ledger, main, false).values()
  Summary { receipts: amounts.size, worth: amounts.sum(it => it) }
}

// One line of the list as a spreadsheet has it.
pub data Line { name: Name, gift: Gift, amount: Amount? }

// A receipt's amount is on just the first of its lines, so that a spreadsheet's sum counts it once
// too.
pub fn lines(ledger: Ledger, main: MainNames, is_thanked: Bool) -> List<Line> {
  claim result.sum(it => Money(it.amount else 0)) == worth_of_listed(ledger, main, is_thanked)
  claim every line in result {
    line.amount is none or line.amount == ledger.entries.get(line.gift.id)?.receipt.amount
  }

  var found = List<Line>()
  var uncounted = listed_amounts(ledger, main, is_thanked)
  listed = people(ledger, main, is_thanked)
  for done, person in listed {
    invariant is_under_way(found, uncounted, ledger, main, is_thanked)
    invariant every it in listed[..done] {
      every gift in it.gifts { not uncounted.has(gift.id) }
    }

    for at, gift in person.gifts {
      invariant is_under_way(found, uncounted, ledger, main, is_thanked)
      invariant every it in listed[..done] {
        every other in it.gifts { not uncounted.has(other.id) }
      }

      invariant every other in person.gifts[..at] { not uncounted.has(other.id) }

      found.push(Line { name: person.name, gift, amount: uncounted.swap_remove(gift.id) })
    }
  }

  prove every id, _ in ledger.entries { not uncounted.has(id) }
  prove uncounted.is_empty()
  found
}

// The amount of each receipt that puts someone on the list.
fn listed_amounts(ledger: Ledger, main: MainNames, is_thanked: Bool) -> Map<ReceiptId, Amount> {
  claim result.size == ledger.entries.values().count(it => lists_someone(it, main, is_thanked))
  claim result.values().sum(it => it) == worth_of_listed(ledger, main, is_thanked)
  claim are_listed(result, ledger, main, is_thanked)

  var amounts = Map<ReceiptId, Amount>()
  for id, entry in ledger.entries {
    invariant every it, _ in amounts { not _rest.has(it) }
    invariant amounts.size
        + _rest.entry_list().count(it => lists_someone(it.value, main, is_thanked))
      == ledger.entries.values().count(it => lists_someone(it, main, is_thanked))
    invariant amounts.values().sum(it => it)
        + _rest.entry_list().sum(it => worth_if_listed(it.value, main, is_thanked))
      == worth_of_listed(ledger, main, is_thanked)

    verdict = entry.verdict else continue
    if verdict.to_thank.any(name => has_thanked(entry, name, main) == is_thanked) {
      amounts[id] = entry.receipt.amount
    }
  }

  amounts
}

spec fn worth_of_listed(ledger: Ledger, main: MainNames, is_thanked: Bool) -> Money {
  ledger.entries.values().sum(it => worth_if_listed(it, main, is_thanked))
}

spec fn worth_if_listed(entry: Entry, main: MainNames, is_thanked: Bool) -> Money {
  if lists_someone(entry, main, is_thanked) { entry.receipt.amount } else { 0 }
}

spec fn lists_someone(entry: Entry, main: MainNames, is_thanked: Bool) -> Bool {
  any name in named_by(entry) { is_marked(name, entry, main) == is_thanked }
}

spec fn named_by(entry: Entry) -> [Name] {
  if entry.verdict is some(verdict) { verdict.to_thank } else { [] }
}

spec fn is_marked(name: Name, entry: Entry, main: MainNames) -> Bool {
  any other in entry.thanked { main.name_for(other).key == main.name_for(name).key }
}

spec fn Person.is_listed_for(self, name: Name, id: ReceiptId) -> Bool {
  @name.key == name.key and @gifts.any(it => it.id == id)
}

spec fn Person.is_rightly_listed(self, ledger: Ledger, main: MainNames, is_thanked: Bool) -> Bool {
  @gifts.size > 0 and every gift in @gifts {
    ledger.entries.get(gift.id) is some(entry)
      and gift.receipt == entry.receipt
      and any name in named_by(entry) {
        main.name_for(name).key == @name.key and is_marked(name, entry, main) == is_thanked
      }
  }
}
