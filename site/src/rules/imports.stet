// Works out which of a sheet's rows were imported before, and adds the rest to the book.
import time { Date }
import ./book { Book }
import ./ledger { Ledger }
import ./money { Amount }
import ./pledge { Terms }
import ./receipt { Memo, Receipt }
import ./sheet { Record }

// Two records with one fingerprint are taken for the same row of a sheet.
data Fingerprint { name: Text, amount: Amount, date: Date, detail: Detail }
type Detail = memo(List<Text>) | matching(Text?)

fn of_receipt(it: Receipt) -> Fingerprint {
  Fingerprint {
    name: it.payer.key,
    amount: it.amount,
    date: it.date,
    detail: :memo(it.memo.own_words),
  }
}

fn of_pledge(it: Terms) -> Fingerprint {
  Fingerprint {
    name: it.donor.key,
    amount: it.amount,
    date: it.first_due,
    detail: :matching(it.matching?.key),
  }
}

fn of_record(record: Record) -> Fingerprint {
  match record {
    :receipt(it) => of_receipt(it)
    :pledge(it) => of_pledge(it)
  }
}

// A row's other cells don't tell it from any other, so they needn't take room twice.
fn as_remembered(record: Record) -> Record {
  claim of_record(result) == of_record(record)

  :receipt(it) = record else return record
  :receipt(Receipt { ..it, memo: Memo.of(it.memo.text) })
}

// The rows that are left out are `repeats` of what the book has, or else were in an earlier sheet
// and have been `altered` since, by a correction or a removal.
pub data Sifted { fresh: List<Record>, repeats: Int, altered: Int }

// Finds the rows that are new, so that statements which overlap count nothing twice.
pub fn sift(book: Book, records: [Record]) -> Sifted {
  claim every row: Fingerprint {
    times_among(result.fresh, row) == max(times_among(records, row) - times_known(book, row), 0)
  }

  claim every record in result.fresh {
    records.has(record)
      and times_among(records, of_record(record)) > times_known(book, of_record(record))
  }

  (kept, whole) = (copies_in(book.ledger), whole_copies_in(book.ledger))
  seen = copies_among(book.imported)
  not_kept = beyond(records, row => most_of(kept, whole, row))
  fresh = beyond(records, row => max(most_of(kept, whole, row), seen.get(row) else 0))
  Sifted { fresh, repeats: records.size - not_kept.size, altered: not_kept.size - fresh.size }
}

fn most_of(a: Map<Fingerprint, Int>, b: Map<Fingerprint, Int>, row: Fingerprint) -> Int {
  max(a.get(row) else 0, b.get(row) else 0)
}

// Each copy cancels just one row, since a donor can give the same sum twice in a day.
fn beyond(records: [Record], copies: fn(Fingerprint) -> Int) -> List<Record> {
  spec is_fair = every row: Fingerprint { copies(row) >= 0 }
  claim if is_fair {
    every row: Fingerprint {
      times_among(result, row) == max(times_among(records, row) - copies(row), 0)
    }
  }

  claim every record in result { records.has(record) }

  var passed = Map<Fingerprint, Int>(), fresh = List<Record>()
  for at, record in records {
    invariant every row: Fingerprint { (passed.get(row) else 0) == times_among(records[..at], row) }
    invariant if is_fair {
      every row: Fingerprint {
        times_among(fresh, row) == max(times_among(records[..at], row) - copies(row), 0)
      }
    }

    edit times = passed.get_or_insert(of_record(record), 0)
    times += 1
    if times > copies(of_record(record)) { fresh.push(record) }
  }

  fresh
}

fn copies_among(records: [Record]) -> Map<Fingerprint, Int> {
  claim every row: Fingerprint { (result.get(row) else 0) == times_among(records, row) }

  var copies = Map<Fingerprint, Int>()
  for record in records { copies.get_or_insert(of_record(record), 0) += 1 }
  copies
}

fn copies_in(ledger: Ledger) -> Map<Fingerprint, Int> {
  claim every row: Fingerprint { (result.get(row) else 0) == times_in(ledger, row) }

  var copies = Map<Fingerprint, Int>()
  for _, entry in ledger.entries {
    invariant every row: Fingerprint {
      (copies.get(row) else 0) + _rest.entry_list().count(it => of_receipt(it.value.receipt) == row)
        == ledger.entries.values().count(it => of_receipt(it.receipt) == row)
    }

    copies.get_or_insert(of_receipt(entry.receipt), 0) += 1
  }

  for _, pledge in ledger.pledges {
    invariant every row: Fingerprint {
      (copies.get(row) else 0) + _rest.entry_list().count(it => of_pledge(it.value.terms) == row)
        == times_in(ledger, row)
    }

    copies.get_or_insert(of_pledge(pledge.terms), 0) += 1
  }

  copies
}

// The receipts as a statement has them, with each payout in place of its items. These are counted
// apart from the others, since an item may be just like its own payout.
fn whole_copies_in(ledger: Ledger) -> Map<Fingerprint, Int> {
  claim every row: Fingerprint { (result.get(row) else 0) == times_whole(ledger, row) }

  deposits = ledger.entries.values().filter(it => not it.is_item())
    + ledger.payouts.values().map(it => it.entry)
  var copies = Map<Fingerprint, Int>()
  for at, entry in deposits {
    invariant every row: Fingerprint {
      (copies.get(row) else 0) == deposits[..at].count(it => of_receipt(it.receipt) == row)
    }

    copies.get_or_insert(of_receipt(entry.receipt), 0) += 1
  }

  prove every row: Fingerprint {
    ledger.entries.values()
        .filter(it => not it.is_item())
        .count(it => of_receipt(it.receipt) == row)
      == ledger.entries.values().count(it => it.payout is none and of_receipt(it.receipt) == row)
  }

  prove every row: Fingerprint {
    ledger.payouts.values().map(it => it.entry).count(it => of_receipt(it.receipt) == row)
      == ledger.payouts.values().count(it => of_receipt(it.entry.receipt) == row)
  }

  copies
}

pub fn add_to(edit book: Book, records: [Record]) {
  // A row is added just as many times as the sheet has it beyond those that were known.
  claim every row: Fingerprint {
    times_in(book.ledger, row) - times_in(old book.ledger, row)
      == max(times_among(records, row) - times_known(old book, row), 0)
  }

  // It's remembered apart from the ledger, so that no correction or removal makes it new again.
  claim every row: Fingerprint {
    times_among(book.imported, row)
      == max(times_among(old book.imported, row), times_among(records, row))
  }

  // So importing the same rows again adds nothing.
  claim if sift(book, records) returns again { again.fresh.is_empty() }
  claim if sift(old book, records).fresh.is_empty() { identical(book.ledger, old book.ledger) }

  // Nothing that was there changes, and an imported receipt isn't counted until it has a verdict.
  claim only_adds(old book.ledger, book.ledger)

  fresh = sift(book, records).fresh
  for at, record in fresh {
    invariant every row: Fingerprint {
      times_in(book.ledger, row) == times_in(old book.ledger, row) + times_among(fresh[..at], row)
    }

    invariant only_adds(old book.ledger, book.ledger)

    match record {
      :receipt(it) => book.ledger.add_receipt(it)
      :pledge(it) => book.ledger.add_pledge(it)
    }
  }

  seen = copies_among(book.imported)
  book.imported += beyond(records, row => seen.get(row) else 0).map(it => as_remembered(it))
}

spec fn times_among(records: [Record], row: Fingerprint) -> Int {
  records.count(it => of_record(it) == row)
}

spec fn times_in(ledger: Ledger, row: Fingerprint) -> Int {
  ledger.entries.values().count(it => of_receipt(it.receipt) == row)
    + ledger.pledges.values().count(it => of_pledge(it.terms) == row)
}

spec fn times_whole(ledger: Ledger, row: Fingerprint) -> Int {
  ledger.entries.values().count(it => it.payout is none and of_receipt(it.receipt) == row)
    + ledger.payouts.values().count(it => of_receipt(it.entry.receipt) == row)
}

spec fn times_known(book: Book, row: Fingerprint) -> Int {
  max(
    max(times_in(book.ledger, row), times_whole(book.ledger, row)),
    times_among(book.imported, row),
  )
}

spec fn only_adds(before: Ledger, after: Ledger) -> Bool {
  (every id, pledge in before.pledges { after.pledges.get(id) == pledge })
    and (every id, entry in before.entries { after.entries.get(id) == entry })
    and identical(after.payouts, before.payouts)
    and every id, entry in after.entries { before.entries.has(id) or entry.verdict is none }
}
