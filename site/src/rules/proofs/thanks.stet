// What the loops that build the lists keep true.
part of thanks

spec fn has_all(
  by_key: Map<Text, Person>,
  id: ReceiptId,
  entry: Entry,
  named: [Name],
  main: MainNames,
  is_thanked: Bool,
) -> Bool {
  every name in named {
    if is_marked(name, entry, main) == is_thanked { has_gift(by_key, main.name_for(name).key, id) }
  }
}

spec fn has_gift(by_key: Map<Text, Person>, key: Text, id: ReceiptId) -> Bool {
  by_key.get(key) is some(person) and person.gifts.any(it => it.id == id)
}

spec fn is_under_way(
  found: [Line],
  uncounted: Map<ReceiptId, Amount>,
  ledger: Ledger,
  main: MainNames,
  is_thanked: Bool,
) -> Bool {
  found.sum(it => Money(it.amount else 0)) + uncounted.values().sum(it => it)
      == worth_of_listed(ledger, main, is_thanked)
    and are_listed(uncounted, ledger, main, is_thanked)
    and every line in found {
      line.amount is none or line.amount == ledger.entries.get(line.gift.id)?.receipt.amount
    }
}

spec fn are_listed(
  amounts: Map<ReceiptId, Amount>,
  ledger: Ledger,
  main: MainNames,
  is_thanked: Bool,
) -> Bool {
  every id, amount in amounts {
    ledger.entries.get(id) is some(entry)
      and entry.receipt.amount == amount
      and lists_someone(entry, main, is_thanked)
  }
}
