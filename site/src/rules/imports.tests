import json
import ./candidates { Candidate }
import ./helpers { book_of, check_from, terms, to_match }
import ./officer
import ./reminders
import ./sheet { Kind, read_rows }
import ./suggestion { Suggestion }

test "statements that overlap add each receipt once, but twins within one are both kept" {
  (ann, bo) = (Record.receipt(check_from("Ann", 5)), Record.receipt(check_from("Bo", 5)))
  var kept = book_of([])
  add_to(edit kept, [ann, ann])
  add_to(edit kept, [ann, bo, ann, ann])
  expect kept.ledger.entries.values().map(it => it.receipt.payer.text)
    == ["Ann", "Ann", "Bo", "Ann"]
}

test "a row that differs in its name, amount, date or memo is another row" {
  var kept = book_of([])
  add_to(edit kept, [
    :receipt(check_from("Ann Lee", 5, memo: "roof")),
    :pledge(terms("Ann Lee", 5)),
  ])
  other = each(
    Record.receipt(check_from("Amy Lee", 5, memo: "roof")),
    :receipt(check_from("Ann Lee", 5.01, memo: "roof")),
    :receipt(check_from("Ann Lee", 5, "2026-01-16", "roof")),
    :receipt(check_from("Ann Lee", 5)),
    :pledge(terms("Amy Lee", 5)),
    :pledge(terms("Ann Lee", 5.01)),
    :pledge(terms("Ann Lee", 5, "2026-01-16")),
    :pledge(to_match("Ann Lee", 5, "Bo Park")),
  )

  expect sift(kept, [other]).fresh == [other]
}

test "a statement that drops the apostrophes repeats the same receipt" {
  var kept = book_of([])
  add_to(edit kept, [:receipt(check_from("Lee's Bakery", 5, memo: "Ann's pledge"))])
  expect sift(kept, [:receipt(check_from("LEES BAKERY", 5, memo: "ANNS PLEDGE"))]).fresh.is_empty()
}

// A row is told apart by these four choices, however it's written.
data Drawn { is_ann: Bool, is_large: Bool, is_early: Bool, has_detail: Bool }

fn written(row: Drawn, style: u8) -> Text {
  name = if row.is_ann {
    ["Zoë O'Neil", " ZOE  ONEIL.", "zoe o’neil"]
  } else {
    ["李明", "李明 ", " 李明"]
  }

  amount = if row.is_large {
    ["1250", "$1,250.00", "1.250,00"]
  } else {
    ["1249.99", "1,249.99", "1249,99"]
  }

  date = if row.is_early {
    ["2026-02-03", "2/3/26", "02.03.2026"]
  } else {
    ["2026-03-02", "3/2/26", "3-2-2026"]
  }

  detail = if row.has_detail { ["Bo Park", "BO PARK", " Bo, Park!"] } else { ["", " ", ""] }
  [name, amount, date, detail].map(it => it[style % 3]).join(";")
}

type Statement = List<(Drawn, u8)> where it.size <= 6
type Statements = List<(Kind, Statement)> where it.size <= 5

fn read_statement(kind: Kind, rows: Statement) -> List<Record> {
  heading = if kind == :receipts { "Memo" } else { "Matching" }
  lines = rows.map(((row, style)) => written(row, style)).join("\n")
  reading = read_rows("Name;Amount;Date;{heading}\n{lines}", kind, true)
  expect reading.problems.is_empty()
  reading.records
}

// Keeps the most times that any one sheet has had each row.
fn note_rows(edit most_seen: Map<(Kind, Drawn), Int>, kind: Kind, rows: Statement) {
  for (row, _) in rows {
    edit most = most_seen.get_or_insert((kind, row), 0)
    most = max(most, rows.count(it => it.0 == row))
  }
}

test "a row is kept as often as the fullest sheet has it, across spellings, verdicts and reloads" (
  sheets: Statements,
) {
  var kept = book_of([]), model = Map<(Kind, Drawn), Int>()
  for (kind, rows) in sheets + sheets {
    add_to(edit kept, read_statement(kind, rows))
    note_rows(edit model, kind, rows)
    for id in kept.ledger.entries.filter((_, it) => it.is_waiting()).keys() {
      kept.ledger.decide(id, receipt.Verdict {})
    }

    kept = json.decode<Book>(json.encode(kept))
    cents = model.map(((_, row), times) => times * if row.is_large { 125_000 } else { 124_999 })
    expect kept.ledger.raised().units == cents.sum()
    expect kept.ledger.entries.size + kept.ledger.pledges.size == model.values().sum()
  }
}

type Step = bring(Kind, Statement) | correct(u8) | remove(u8)
type Steps = List<Step> where it.size <= 8

fn rows_in(kept: Book) -> Int { kept.ledger.entries.size + kept.ledger.pledges.size }

// Corrects or removes one of the receipts or pledges.
fn alter(edit kept: Book, which: u8, is_removal: Bool) {
  if rows_in(kept) == 0 { return }
  at = Int(which) % rows_in(kept)
  if kept.ledger.entries.keys().get(at) is some(found) {
    id = copy found
    if is_removal {
      kept.ledger.remove_receipt(id)
    } else {
      kept.ledger.revise_receipt(id, check_from("Cy Wu", 5))
    }
  } else {
    id = kept.ledger.pledges.keys()[at - kept.ledger.entries.size]
    if is_removal {
      kept.ledger.remove_pledge(id)
    } else {
      kept.ledger.revise_pledge(id, terms("Cy Wu", 5))
    }
  }
}

test "an import adds just the rows that no sheet had before, whatever has become of the others" (
  steps: Steps,
) {
  var kept = book_of([]), most_seen = Map<(Kind, Drawn), Int>()
  for step in steps + steps {
    match step {
      :correct(which) => alter(edit kept, which, false)
      :remove(which) => alter(edit kept, which, true)
      :bring(kind, rows) => {
        (rows_before, seen_before) = (rows_in(kept), most_seen.values().sum())
        add_to(edit kept, read_statement(kind, rows))
        note_rows(edit most_seen, kind, rows)
        expect rows_in(kept) - rows_before == most_seen.values().sum() - seen_before
      }
    }

    kept = json.decode<Book>(json.encode(kept))
  }
}

// Some of these head a column that's read when there's no better one, or only for pledges.
const spare_headings: List<Text> = [
  "Donor", "Reference", "Memo", "Matching", "Payments", "Frequency", "Total", "", "Ann Lee",
  "Match",
]

const spare_cells: List<Text> = [
  "", " ", "Ann", "Lee's", "Lee, Ann", "Tom Reyes", "Bo", "Park", "Match", "in honor of", "payroll",
  "plus", "The Giving", "Fund",
]

type Spares = List<(u8, u8)> where it.size <= 4

fn appeal_with_promises() -> Book {
  var kept = book_of([])
  kept.ledger.add_pledge(terms("Ann Lee", 1000, installments: 4))
  kept.ledger.add_pledge(terms("The Giving Fund", 70))
  kept.ledger.add_pledge(to_match("Acme", 90, "Bo Park"))
  kept.add_tie(helpers.tie("Tom Reyes", :spouse, "Ann Lee"))
  kept.add_tie(helpers.tie("Heron Works", :employer, "Ann Lee"))
  kept
}

fn row_from(payer: Str, memo: Str, spares: [(Text, Text)] = []) -> List<Record> {
  headings = spares.map(it => ";{it.0}").join("")
  cells = spares.map(it => ";{it.1}").join("")
  text = "Date;Payer;Amount;Memo{headings}\n2026-02-01;{payer};400;{memo}{cells}"
  reading = read_rows(text, :receipts, true)
  expect reading.records.size == 1
  reading.records
}

// All that the page makes of a row, once it's been imported and reloaded.
fn made_of(row: [Record]) -> (List<Candidate>, Suggestion, List<Text>) {
  var kept = appeal_with_promises()
  add_to(edit kept, row)
  kept = json.decode<Book>(json.encode(kept))
  reading = officer.reading(kept, kept.ledger.entries.values()[0])
  to_remind = reminders.lists(kept.ledger, kept.ties, helpers.day("2030-01-01")).overdue.to_remind
  (reading.candidates, reading.suggestion, to_remind.map(it => it.pledge.terms.donor.text))
}

test "a row's other cells say just what they would after its memo, and don't make it another row" (
  drawn: Spares,
  first: u8,
  is_from_employer: Bool,
) {
  spares = drawn.map(((heading, cell)) => {
    (spare_headings[heading % spare_headings.size], spare_cells[cell % spare_cells.size])
  })

  payer = if is_from_employer { "Heron Works" } else { "Harbor" }
  memo = spare_cells[first % spare_cells.size]
  (wide, narrow) = (row_from(payer, memo, spares: spares), row_from(payer, memo))
  expect made_of(wide) == made_of(row_from(payer, "{memo} {spares.map(it => it.1).join(" ")}"))

  for (earlier, later) in [(wide, wide), (wide, narrow), (narrow, wide)] {
    var kept = appeal_with_promises()
    add_to(edit kept, earlier)
    expect sift(kept, later).fresh.is_empty()
    kept.ledger.remove_receipt(kept.ledger.entries.keys()[0])
    expect sift(kept, later).fresh.is_empty()
  }
}

test "an appeal from before the other cells were kept takes no more room, and knows its rows" {
  older = json.decode<Book>(helpers.older_appeal)
  expect json.encode(older) == helpers.older_appeal
  text = "Date,Payer,Branch,Amount,Memo\n2027-02-01,Ann Lee,Leeds,400,Ann's pledge"
  records = read_rows(text, :receipts, true).records
  expect records.size == 1 and sift(older, records).fresh.is_empty()
}

test "a row's other cells are saved just once" {
  var kept = appeal_with_promises()
  add_to(edit kept, row_from("Harbor", "", spares: [("Branch", "Leeds")]))
  expect json.encode(kept).split_text("Leeds").size == 2
}

test "a receipt that's itemized is still a row that the appeal has, and just one" {
  var kept = book_of([])
  deposit = helpers.check_from("Harbor", 97)
  if each(true, false) {
    add_to(edit kept, [:receipt(deposit)])
  } else {
    kept.ledger.add_receipt(deposit)
  }

  item = each(helpers.check_from("Ann Lee", 100), deposit)
  kept.ledger.itemize(kept.ledger.entries.keys()[0], [item], item.amount - deposit.amount)
  twice: List<Record> = [:receipt(deposit), :receipt(deposit)]
  expect sift(kept, twice[..1]) == Sifted { fresh: [], repeats: 1, altered: 0 }
  expect sift(kept, twice).fresh.size == 1
  expect sift(kept, [:receipt(item)]).fresh.is_empty()
}
