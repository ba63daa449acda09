// Reads a giving service's report of who gave what in one payout.
import ./money { Amount, Balance, Fees, Money }
import ./names { Name }
import ./receipt { Cell, Memo, Receipt }
import ./rows { Column, Places, Row, Unreadable }

// `problems` has the rows that couldn't be read, any one of which refuses the whole report.
pub data Report { items: List<Receipt>, fees: Fees, problems: List<Text> }

// Company is another heading for Employer. A report may have both, and then neither is a clue.
table headings_of(column: Column) -> Str {
  :name         => "donor"
  :first_name   => "first name"
  :last_name    => "last name"
  :employer     => "employer"
  :company      => "company"
  :amount       => "amount"
  :match_amount => "match"
  :fee          => "fee"
  :date         => "date"
  :memo         => "memo"
  else          => ""
}

data Line { items: List<Receipt>, fee: Balance }

pub fn read(text: Str, payout: Receipt, is_month_first: Bool) -> Report {
  reading = rows.read(text, is_month_first, places_in, row => line_in(row, payout))
  Report {
    items: reading.records.flat_map(line => line.items),
    fees: reading.records.sum(line => Money(line.fee)),
    problems: reading.problems,
  }
}

fn places_in(headings: [Text]) -> Places {
  places = rows.find_columns(headings, column => headings_of(column))
  has_names = places.has(:name) or (places.has(:first_name) and places.has(:last_name))
  if not has_names or not places.has(:amount) {
    fail Unreadable {
      why: "The first line has to have the heading Amount, and either Donor or both First name and Last name.",
    }
  }

  places
}

fn line_in(row: Row, payout: Receipt) -> Line {
  (given, matched) = (sum_in(row, :amount), sum_in(row, :match_amount))
  fee = money.read_fee(row.cell(:fee)) else fail row.unreadable(:fee, "a fee")
  date = if row.cell(:date).is_empty() { payout.date } else { row.date() }

  var items = List<Receipt>()
  if Amount.of(given) is some(amount) {
    (donor, cells) = donor_in(row)
    items.push(Receipt { payer: donor, amount, date, memo: Memo.of(row.cell(:memo), cells: cells) })
  }

  if Amount.of(matched) is some(amount) {
    (donor, cells) = donor_in(row)
    employer = Name.of(row.cell(:employer))
      else Name.of(row.cell(:company))
      else fail Unreadable { why: "there’s a match, but no employer." }
    memo = Memo.of(row.cell(:memo), cells: cells, employee: donor)
    items.push(Receipt { payer: employer, amount, date, memo })
  }

  Line { items, fee }
}

fn sum_in(row: Row, column: Column) -> Balance {
  money.read_balance(row.cell(column)) else fail row.unreadable(column, "an amount")
}

// The donor, and the cells to keep. Beside a Donor, such as a family's fund, the first and last
// names are other columns.
fn donor_in(row: Row) -> (Name, List<Cell>) {
  (first, last) = (row.cell(:first_name), row.cell(:last_name))
  if Name.of(row.cell(:name)) is some(donor) {
    spare = [Cell { heading: "First name", text: first }, Cell { heading: "Last name", text: last }]
    return (donor, spare.filter(cell => not cell.text.is_empty()) + row.others)
  }

  (Name.of("{first} {last}") else fail Unreadable { why: "there’s no donor’s name." }, row.others)
}

pub fn Report.gifts(self) -> Money { @sum_where(item => item.memo.employee is none) }

pub fn Report.matches(self) -> Money { @sum_where(item => item.memo.employee is not none) }

fn Report.sum_where(self, is_counted: fn(Receipt) -> Bool) -> Money {
  @items.sum(item => if is_counted(item) { Money(item.amount) } else { 0 })
}

// How much more the report comes to than the payout.
pub fn Report.excess(self, payout: Receipt) -> Money {
  @gifts() + @matches() - @fees - payout.amount
}

pub type Flaw = unreadable | no_items | over(by: Money) | short(by: Money)

// Why the report is refused, or none if it isn't.
pub fn Report.flaw(self, payout: Receipt) -> Flaw? {
  claim (result is none)
    == (@problems.is_empty() and @items.sum(it => Money(it.amount)) - @fees == payout.amount)

  if not @problems.is_empty() { return :unreadable }
  if @items.is_empty() { return :no_items }
  excess = @excess(payout)
  if excess == 0 { return none }
  if excess > 0 { :over(excess) } else { :short(-excess) }
}
