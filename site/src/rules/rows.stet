// Reads the rows of any sheet by their headings. A doubtful row is reported, and not guessed at.
import csv
import time { Date }
import unicode
import ./pledge { Day }
import ./receipt { Cell }
import ./words { words_in }

pub type Column =
  | name
  | amount
  | date
  | memo
  | installments
  | cadence
  | matching
  | first_name
  | last_name
  | employer
  | company
  | match_amount
  | fee

pub type Places = Map<Column, Size>

pub data Reading<T> { records: List<T> = [], problems: List<Text> = [] }
pub data Unreadable { why: Text }

// `others` has the cells of the columns that aren't read, unless they're blank.
pub type Row { cells: Map<Column, Text>, pub readonly others: List<Cell>, is_month_first: Bool }

pub fn read<T: Owned>(
  text: Str,
  is_month_first: Bool,
  places_in: fn([Text]) -> Places fails Unreadable,
  record_in: fn(Row) -> T fails Unreadable,
) -> Reading<T> {
  var reading = Reading<T> {}
  separator = csv.guess_separator(text)
  repaired = csv.repair(text, separator, csv.Leniency { quotes: :allow_bare })
  var reader = csv.reader(repaired, separator)
  {
    if not reader.next() { return reading }
    headings = reader.row.map(cell => as_written(cell))
    places = places_in(headings) catch e { return Reading { problems: [e.why] } }
    while reader.next() {
      if reader.row.all(cell => cell.is_blank()) { continue }
      {
        row = row_of(reader.row, headings, places, is_month_first)
        if row.objection_to_order() is some(why) {
          return Reading { problems: ["Line {reader.line}: {why}"] }
        }

        reading.records.push(record_in(row))
      } catch e {
        reading.problems.push("Line {reader.line}: {e.why}")
      }
    }
  } catch e {
    reading.problems.push("Line {e.line} isn’t valid CSV, so the rest wasn’t read.")
  }

  reading
}

fn as_written(cell: Str) -> Text { csv.unescape_formula(cell.trim()) }

// `headings_of` has commas between a column's headings, and is blank for one that isn't read.
pub fn find_columns(written: [Text], headings_of: fn(Column) -> Text) -> Places {
  headings = written.map(heading => words_in(heading).join(" "))
  var places = Places()
  for column in Column.all {
    known_as = headings_of(column)
    if known_as.is_empty() { continue }
    found =
      known_as.split(',').list().filter_map(heading => headings.find_where(it => it == heading))
    if found.first() is some(place) { places[column] = place }
  }

  places
}

fn row_of(cells: [Text], headings: [Text], places: Places, is_month_first: Bool) -> Row {
  // An amount such as 1,250 that has no quotes would otherwise be read as 1.
  if cells.size > headings.size {
    fail Unreadable { why: "there are more cells than headings." }
  }

  var row = Row { cells: Map(), others: [], is_month_first }
  for column, place in places { row.cells[column] = as_written(cells.get(place) else "") }
  for place, cell in cells {
    if unicode.trim(cell).is_empty() or places.any((_, it) => it == place) { continue }
    row.others.push(Cell { heading: headings[place], text: as_written(cell) })
  }

  row
}

pub fn Row.has(self, column: Column) -> Bool { @cells.has(column) }

pub fn Row.cell(self, column: Column) -> Text { @cells.get(column) else "" }

pub fn Row.unreadable(self, column: Column, wanted: Str) -> Unreadable {
  Unreadable { why: "“{@cell(column)}” isn’t {wanted}." }
}

pub fn Row.date(self) -> Day {
  read_date(@cell(:date), @is_month_first) else fail @unreadable(:date, "a date")
}

// A date that can only be read the other way round puts all the sheet's others in doubt.
fn Row.objection_to_order(self) -> Text? {
  written = @cell(:date)
  if read_date(written, @is_month_first) is not none { return none }
  if read_date(written, not @is_month_first) is none { return none }

  first = if @is_month_first { "day" } else { "month" }
  "“{written}” has the {first} first, so no row was read. Change how dates are read, or correct it."
}

// Reads 2027-03-01, or 3/1/2027 and 3/1/27 in the order that's given.
pub fn read_date(written: Str, is_month_first: Bool) -> Day? {
  parts = written.replace("/", "-").replace(".", "-")
  [a, b, c] = parts.split('-').list() else return none
  (first, second, third) = (try a.to_int(), try b.to_int(), try c.to_int())
  if a.size == 4 { return Day.of(try Date.of(first, second, third)) }

  year = if c.size == 2 { 2000 + third } else { third }
  Day.of(
    try if is_month_first { Date.of(year, first, second) } else { Date.of(year, second, first) }
  )
}
