import ./helpers { check_from, name, terms }

test "receipts are read by their headings, in any order and with any separator" {
  text = each(
    "Date,Payer,Amount,Memo\n2026-02-03,\"Lee, Ann\",\"$1,250.50\",roof\n",
    "\u{feff}Reference;AMOUNT;Name;Balance;Date\r\nroof;1.250,50;Lee, Ann;9;2.3.2026\r\n;;;;\r\n",
    "payer\tamount\tdate\tnote\nLee, Ann\t1250.5\t2/3/26\troof",
  )

  cells: List<receipt.Cell> = if text.contains("Balance") {
    [receipt.Cell { heading: "Balance", text: "9" }]
  } else {
    []
  }

  expected = Receipt {
    ..check_from("Lee, Ann", 1250.50, "2026-02-03"),
    memo: Memo.of("roof", cells: cells),
  }

  expect read_rows(text, :receipts, true) == Reading { records: [:receipt(expected)] }
}

test "the day can come first" {
  expect rows.read_date("3/2/2026", false) == helpers.day("2026-02-03")
  expect rows.read_date("13/2/2026", true) is none
}

test "each doubtful row is reported by its line, and the others are kept" {
  text = "Name,Date,Amount\nAnn,2026-01-01,1,250\n,2026-01-01,5\nBo,Monday,5\nCy,2026-01-01,-5\nDi,2026-01-01,5\n"
  reading = read_rows(text, :receipts, true)
  expect reading.records.size == 1
  expect reading.problems == [
    "Line 2: there are more cells than headings.",
    "Line 3: there’s no name.",
    "Line 4: “Monday” isn’t a date.",
    "Line 5: “-5” isn’t an amount above zero.",
  ]
  expect read_rows("Ann,5,2026-01-01", :receipts, true).problems.size == 1
}

test "a pledge in installments has to say how often they're due" {
  text = "Donor,Amount,First due,Installments,How often,Matching\nAnn,400,2026-01-15,4,Quarterly\nAcme,50,2026-01-15,,,Ann\nBo,9,2026-01-15,3\n"
  reading = read_rows(text, :pledges, true)
  matched = Terms { ..terms("Acme", 50, cadence: :monthly), matching: name("Ann") }
  expect reading.records == [:pledge(terms("Ann", 400, installments: 4)), :pledge(matched)]
  expect reading.problems.size == 1
}

test "no text makes the reader panic" (cells: List<Text>, kind: Kind) {
  _ = read_rows(cells.join(","), kind, true)
  _ = read_rows("name,amount,date,installments\nAnn,5,{cells.join(",")}", kind, false)
}

test "a pledge falls due on its first due date, and not on the day that it was made" {
  text = "Donor,Date,Amount,First due\nAnn,2026-01-01,100,2028-01-01"
  expected = terms("Ann", 100, "2028-01-01", cadence: :monthly)
  expect read_rows(text, :pledges, true) == Reading { records: [:pledge(expected)] }
}

test "a monthly pledge isn't made due all at once because its installments weren't found" {
  text = "Donor,Amount,Due,Months,Frequency\nAnn,1200,2026-01-01,12,monthly"
  expect read_rows(text, :pledges, true)
    == Reading { problems: ["Line 2: it’s monthly, but no column is headed “Installments”."] }
}

test "a sheet that puts the day first isn't half read with the month first" {
  text = "Name,Date,Amount\nAnn,3/2/2026,5\nBo,13/2/2026,5"
  expect read_rows(text, :receipts, true).records == []
  expect read_rows(text, :receipts, false).records.size == 2
}

// Columns that a list of pledges may well have too.
const other_columns: List<(Text, Text)> = [
  ("Date", "2025-11-30"),
  ("Received", "25"),
  ("Payer", "Bluebird Foundation"),
  ("Amount", "100"),
  ("Payments", "1"),
  ("Notes", "roof"),
]

test "a pledge is read from its own columns, whatever others are among them" (
  others: List<(u8, u8)>,
  wording: u8,
) {
  var columns: List<(Text, Text)> = [
    ("Donor", "Ann"),
    (["Promised", "Total promised", "Total"][wording % 3], "400"),
    (["First due", "Due", "Due date", "First due date"][wording % 4], "2028-01-15"),
    ("Installments", "4"),
    ("How often", "quarterly"),
  ]

  for (which, place) in others {
    columns.insert(Int(place) % (columns.size + 1), other_columns[which % other_columns.size])
  }

  text = "{columns.map(it => it.0).join(",")}\n{columns.map(it => it.1).join(",")}"
  expected = terms("Ann", 400, "2028-01-15", installments: 4)
  expect read_rows(text, :pledges, true) == Reading { records: [:pledge(expected)] }
}

test "a sheet's dates are all read in one order, or else none is read" (
  dates: List<(u8, u8)>,
  is_written_month_first: Bool,
  is_read_month_first: Bool,
) {
  rows = dates.map(((month, day)) => {
    (m, d) = (month % 12 + 1, day % 28 + 1)
    if is_written_month_first { "Ann,5,{m}/{d}/2026" } else { "Ann,5,{d}/{m}/2026" }
  })

  reading = read_rows("Name,Amount,Date\n{rows.join("\n")}", :receipts, is_read_month_first)
  shows_wrong_order =
    is_written_month_first != is_read_month_first and dates.any(it => it.1 % 28 + 1 > 12)
  expect reading.records.size == if shows_wrong_order { 0 } else { dates.size }
  expect reading.problems.is_empty() != shows_wrong_order
}
