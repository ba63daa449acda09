// Reads receipts or pledges from a spreadsheet's rows, and adds those that are new to the book.
import time { Date }
import ./book { Book }
import ./ledger { Ledger }
import ./money { Amount }
import ./names { Name }
import ./pledge { Cadence, InstallmentCount, Terms }
import ./receipt { Memo, Receipt }
import ./rows { Column, Places, Reading, Row, Unreadable }
import ./words { words_in }

pub type Kind = receipts | pledges
pub type Item = receipt(Receipt) | pledge(Terms)

// Each column is known by any of several headings, the best of which comes first.
table headings_of(column: Column, kind: Kind) -> Str {
  :name         | :receipts => "payer,donor,name,from,description"
  :name         | :pledges  => "donor,name,payer,from,description"
  :amount       | :receipts => "amount,total,promised,credit"
  :amount       | :pledges  => "total promised,promised,total,amount,credit"
  :date         | :receipts => "date,received,first due,due"
  :date         | :pledges  => "first due,first due date,due,due date,date,received"
  :memo         | _         => "memo,note,notes,reference"
  :installments | :pledges  => "installments,instalments,payments"
  :cadence      | :pledges  => "how often,frequency"
  :matching     | :pledges  => "matching,matches"
  _             | _         => ""
}

pub fn read_rows(text: Str, kind: Kind, is_month_first: Bool) -> Reading<Item> {
  rows.read(text, is_month_first, headings => places_in(headings, kind), row => item_in(row, kind))
}

fn places_in(headings: [Text], kind: Kind) -> Places {
  places = rows.find_columns(headings, column => headings_of(column, kind))
  if not [Column.name, :amount, :date].all(column => places.has(column)) {
    fail Unreadable { why: "The first line has to have headings for a name, an amount and a date." }
  }

  places
}

fn item_in(row: Row, kind: Kind) -> Item {
  name = Name.of(row.cell(:name)) else fail Unreadable { why: "there’s no name." }
  amount: Amount =
    money.read_amount(row.cell(:amount)) else fail row.unreadable(:amount, "an amount above zero")
  date = row.date()
  if kind == :receipts {
    memo = Memo.of(row.cell(:memo), cells: row.others)
    return :receipt(Receipt { payer: name, amount, date, memo })
  }

  if not row.has(:installments) and read_cadence(row.cell(:cadence)) is some(it) {
    fail Unreadable { why: "it’s {it.label}, but no column is headed “Installments”." }
  }

  count = if row.cell(:installments).is_empty() {
    1
  } else {
    row.cell(:installments).to_int() else 0
  }

  installments = InstallmentCount.of(count) else fail row.unreadable(:installments, "from 1 to 120")
  cadence = read_cadence(row.cell(:cadence))
  if cadence is none and installments > 1 {
    fail row.unreadable(:cadence, "monthly, quarterly, half-yearly or yearly")
  }

  :pledge(Terms {
    donor: name,
    amount,
    first_due: date,
    installments,
    cadence: cadence else :monthly,
    matching: Name.of(row.cell(:matching)),
  })
}

fn read_cadence(written: Str) -> Cadence? {
  match words_in(written).join("")[..] {
    "monthly" => :monthly
    "quarterly" => :quarterly
    "halfyearly" | "semiannual" | "semiannually" => :half_yearly
    "yearly" | "annual" | "annually" => :yearly
    else => none
  }
}

pub fn Item.parts(self) -> (Name, Amount, Date) {
  match self {
    :receipt(it) => (it.payer, it.amount, it.date)
    :pledge(it) => (it.donor, it.amount, it.first_due)
  }
}

// Two items with one fingerprint are taken for the same row of a sheet.
data Fingerprint { name: Text, amount: Amount, date: Date, detail: Detail }
type Detail = memo(List<Text>) | matching(Text?)

fn of_receipt(it: Receipt) -> Fingerprint {
  Fingerprint {
    name: it.payer.key,
    amount: it.amount,
    date: it.date,
    detail: :memo(it.memo.own_words),
  }
}

fn of_pledge(it: Terms) -> Fingerprint {
  Fingerprint {
    name: it.donor.key,
    amount: it.amount,
    date: it.first_due,
    detail: :matching(it.matching?.key),
  }
}

fn Item.fingerprint(self) -> Fingerprint {
  match self {
    :receipt(it) => of_receipt(it)
    :pledge(it) => of_pledge(it)
  }
}

// A row's other cells don't tell it from any other, so they needn't take room twice.
fn Item.as_remembered(self) -> Item {
  claim result.fingerprint() == @fingerprint()

  :receipt(it) = self else return self
  :receipt(Receipt { ..it, memo: Memo.of(it.memo.text) })
}

// Leaves out what the book has already, so that statements which overlap count nothing twice, and
// what an earlier sheet had, which may have been corrected or removed since.
pub fn not_yet_in(book: Book, items: [Item]) -> List<Item> {
  claim every row: Fingerprint {
    times_among(result, row) == max(times_among(items, row) - times_known(book, row), 0)
  }

  claim every item in result {
    items.has(item)
      and times_among(items, item.fingerprint()) > times_known(book, item.fingerprint())
  }

  (kept, whole) = (copies_in(book.ledger), whole_copies_in(book.ledger))
  seen = copies_among(book.imported)
  beyond(items, row => max(max(kept.get(row) else 0, whole.get(row) else 0), seen.get(row) else 0))
}

// How many of the rows are left out only because an earlier sheet had them.
pub fn count_altered(book: Book, items: [Item]) -> Int {
  (kept, whole) = (copies_in(book.ledger), whole_copies_in(book.ledger))
  beyond(items, row => max(kept.get(row) else 0, whole.get(row) else 0)).size
    - not_yet_in(book, items).size
}

// Each copy cancels just one row, since a donor can give the same sum twice in a day.
fn beyond(items: [Item], copies: fn(Fingerprint) -> Int) -> List<Item> {
  spec is_fair = every row: Fingerprint { copies(row) >= 0 }
  claim if is_fair {
    every row: Fingerprint {
      times_among(result, row) == max(times_among(items, row) - copies(row), 0)
    }
  }

  claim every item in result { items.has(item) }

  var passed = Map<Fingerprint, Int>(), fresh = List<Item>()
  for at, item in items {
    invariant every row: Fingerprint { (passed.get(row) else 0) == times_among(items[..at], row) }
    invariant if is_fair {
      every row: Fingerprint {
        times_among(fresh, row) == max(times_among(items[..at], row) - copies(row), 0)
      }
    }

    edit times = passed.get_or_insert(item.fingerprint(), 0)
    times += 1
    if times > copies(item.fingerprint()) { fresh.push(item) }
  }

  fresh
}

fn copies_among(items: [Item]) -> Map<Fingerprint, Int> {
  claim every row: Fingerprint { (result.get(row) else 0) == times_among(items, row) }

  var copies = Map<Fingerprint, Int>()
  for item in items { copies.get_or_insert(item.fingerprint(), 0) += 1 }
  copies
}

fn copies_in(ledger: Ledger) -> Map<Fingerprint, Int> {
  claim every row: Fingerprint { (result.get(row) else 0) == times_in(ledger, row) }

  var copies = Map<Fingerprint, Int>()
  for _, entry in ledger.entries { copies.get_or_insert(of_receipt(entry.receipt), 0) += 1 }
  for _, pledge in ledger.pledges { copies.get_or_insert(of_pledge(pledge.terms), 0) += 1 }
  copies
}

// The receipts as a statement has them, with each payout in place of its items. These are counted
// apart from the others, since an item may be just like its own payout.
fn whole_copies_in(ledger: Ledger) -> Map<Fingerprint, Int> {
  claim every row: Fingerprint { (result.get(row) else 0) == times_whole(ledger, row) }

  deposits = ledger.entries.values().filter(it => not it.is_item())
    + ledger.payouts.values().map(it => it.entry)
  var copies = Map<Fingerprint, Int>()
  for at, entry in deposits {
    invariant every row: Fingerprint {
      (copies.get(row) else 0) == deposits[..at].count(it => of_receipt(it.receipt) == row)
    }

    copies.get_or_insert(of_receipt(entry.receipt), 0) += 1
  }

  prove every row: Fingerprint {
    ledger.entries.values()
        .filter(it => not it.is_item())
        .count(it => of_receipt(it.receipt) == row)
      == ledger.entries.values().count(it => it.payout is none and of_receipt(it.receipt) == row)
  }

  prove every row: Fingerprint {
    ledger.payouts.values().map(it => it.entry).count(it => of_receipt(it.receipt) == row)
      == ledger.payouts.values().count(it => of_receipt(it.entry.receipt) == row)
  }

  copies
}

pub fn add_to(edit book: Book, items: [Item]) {
  // A row is added just as many times as the sheet has it beyond those that were known.
  claim every row: Fingerprint {
    times_in(book.ledger, row) - times_in(old book.ledger, row)
      == max(times_among(items, row) - times_known(old book, row), 0)
  }

  // It's remembered apart from the ledger, so that no correction or removal makes it new again.
  claim every row: Fingerprint {
    times_among(book.imported, row)
      == max(times_among(old book.imported, row), times_among(items, row))
  }

  // So importing the same rows again adds nothing.
  claim not_yet_in(book, items).is_empty()
  claim if not_yet_in(old book, items).is_empty() { identical(book.ledger, old book.ledger) }

  // Nothing that was there changes, and an imported receipt isn't counted until it has a verdict.
  claim only_adds(old book.ledger, book.ledger)

  fresh = not_yet_in(book, items)
  for at, item in fresh {
    invariant every row: Fingerprint {
      times_in(book.ledger, row) == times_in(old book.ledger, row) + times_among(fresh[..at], row)
    }

    invariant only_adds(old book.ledger, book.ledger)

    match item {
      :receipt(it) => book.ledger.add_receipt(it)
      :pledge(it) => book.ledger.add_pledge(it)
    }
  }

  seen = copies_among(book.imported)
  book.imported += beyond(items, row => seen.get(row) else 0).map(it => it.as_remembered())
}

spec fn times_among(items: [Item], row: Fingerprint) -> Int {
  items.count(it => it.fingerprint() == row)
}

spec fn times_in(ledger: Ledger, row: Fingerprint) -> Int {
  ledger.entries.values().count(it => of_receipt(it.receipt) == row)
    + ledger.pledges.values().count(it => of_pledge(it.terms) == row)
}

spec fn times_whole(ledger: Ledger, row: Fingerprint) -> Int {
  ledger.entries.values().count(it => it.payout is none and of_receipt(it.receipt) == row)
    + ledger.payouts.values().count(it => of_receipt(it.entry.receipt) == row)
}

spec fn times_known(book: Book, row: Fingerprint) -> Int {
  max(
    max(times_in(book.ledger, row), times_whole(book.ledger, row)),
    times_among(book.imported, row),
  )
}

spec fn only_adds(before: Ledger, after: Ledger) -> Bool {
  (every id, pledge in before.pledges { after.pledges.get(id) == pledge })
    and (every id, entry in before.entries { after.entries.get(id) == entry })
    and identical(after.payouts, before.payouts)
    and every id, entry in after.entries { before.entries.has(id) or entry.verdict is none }
}
