// Reads receipts or pledges from a spreadsheet's rows.
import time { Date }
import ./money { Amount }
import ./names { Name }
import ./pledge { Cadence, InstallmentCount, Terms }
import ./receipt { Memo, Receipt }
import ./rows { Column, Places, Reading, Row, Unreadable }
import ./words { words_in }

pub type Kind = receipts | pledges

// What one row of a sheet says.
pub type Record = receipt(Receipt) | pledge(Terms)

// Each column is known by any of several headings, the best of which comes first.
table headings_of(column: Column, kind: Kind) -> Str {
  :name         | :receipts => "payer,donor,name,from,description"
  :name         | :pledges  => "donor,name,payer,from,description"
  :amount       | :receipts => "amount,total,promised,credit"
  :amount       | :pledges  => "total promised,promised,total,amount,credit"
  :date         | :receipts => "date,received,first due,due"
  :date         | :pledges  => "first due,first due date,due,due date,date,received"
  :memo         | _         => "memo,note,notes,reference"
  :installments | :pledges  => "installments,instalments,payments"
  :cadence      | :pledges  => "how often,frequency"
  :matching     | :pledges  => "matching,matches"
  _             | _         => ""
}

pub fn read_rows(text: Str, kind: Kind, is_month_first: Bool) -> Reading<Record> {
  rows.read(
    text,
    is_month_first,
    headings => places_in(headings, kind),
    row => record_in(row, kind),
  )
}

fn places_in(headings: [Text], kind: Kind) -> Places {
  places = rows.find_columns(headings, column => headings_of(column, kind))
  if not [Column.name, :amount, :date].all(column => places.has(column)) {
    fail Unreadable { why: "The first line has to have headings for a name, an amount and a date." }
  }

  places
}

fn record_in(row: Row, kind: Kind) -> Record {
  name = Name.of(row.cell(:name)) else fail Unreadable { why: "there’s no name." }
  amount: Amount =
    money.read_amount(row.cell(:amount)) else fail row.unreadable(:amount, "an amount above zero")
  date = row.date()
  if kind == :receipts {
    memo = Memo.of(row.cell(:memo), cells: row.others)
    return :receipt(Receipt { payer: name, amount, date, memo })
  }

  if not row.has(:installments) and read_cadence(row.cell(:cadence)) is some(it) {
    fail Unreadable { why: "it’s {it.label}, but no column is headed “Installments”." }
  }

  count = if row.cell(:installments).is_empty() {
    1
  } else {
    row.cell(:installments).to_int() else 0
  }

  installments = InstallmentCount.of(count) else fail row.unreadable(:installments, "from 1 to 120")
  cadence = read_cadence(row.cell(:cadence))
  if cadence is none and installments > 1 {
    fail row.unreadable(:cadence, "monthly, quarterly, half-yearly or yearly")
  }

  :pledge(Terms {
    donor: name,
    amount,
    first_due: date,
    installments,
    cadence: cadence else :monthly,
    matching: Name.of(row.cell(:matching)),
  })
}

fn read_cadence(written: Str) -> Cadence? {
  match words_in(written).join("")[..] {
    "monthly" => :monthly
    "quarterly" => :quarterly
    "halfyearly" | "semiannual" | "semiannually" => :half_yearly
    "yearly" | "annual" | "annually" => :yearly
    else => none
  }
}

pub fn Record.parts(self) -> (Name, Amount, Date) {
  match self {
    :receipt(it) => (it.payer, it.amount, it.date)
    :pledge(it) => (it.donor, it.amount, it.first_due)
  }
}
