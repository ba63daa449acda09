import ./helpers { check_from, name, terms }

test "receipts are read by their headings, in any order and with any separator" {
  text = each(
    "Date,Payer,Amount,Memo\n2026-02-03,\"Lee, Ann\",\"$1,250.50\",roof\n",
    "\u{feff}Reference;AMOUNT;Name;Balance;Date\r\nroof;1.250,50;Lee, Ann;9;2.3.2026\r\n;;;;\r\n",
    "payer\tamount\tdate\tnote\nLee, Ann\t1250.5\t2/3/26\troof",
  )

  expected = check_from("Lee, Ann", 1250.50, "2026-02-03", "roof")
  expect read_rows(text, :receipts, true) == Reading { items: [:receipt(expected)] }
}

test "the day can come first" {
  expect read_date("3/2/2026", false) == helpers.day("2026-02-03")
  expect read_date("13/2/2026", true) is none
}

test "each doubtful row is reported by its line, and the others are kept" {
  text = "Name,Date,Amount\nAnn,2026-01-01,1,250\n,2026-01-01,5\nBo,Monday,5\nCy,2026-01-01,-5\nDi,2026-01-01,5\n"
  reading = read_rows(text, :receipts, true)
  expect reading.items.size == 1
  expect reading.problems == [
    "Line 2: there are more cells than headings.",
    "Line 3: there’s no name.",
    "Line 4: “Monday” isn’t a date.",
    "Line 5: “-5” isn’t an amount above zero.",
  ]
  expect read_rows("Ann,5,2026-01-01", :receipts, true).problems.size == 1
}

test "a pledge in installments has to say how often they're due" {
  text = "Donor,Amount,First due,Installments,How often,Matching\nAnn,400,2026-01-15,4,Quarterly\nAcme,50,2026-01-15,,,Ann\nBo,9,2026-01-15,3\n"
  reading = read_rows(text, :pledges, true)
  matched = Terms { ..terms("Acme", 50, cadence: :monthly), matching: name("Ann") }
  expect reading.items == [:pledge(terms("Ann", 400, installments: 4)), :pledge(matched)]
  expect reading.problems.size == 1
}

test "statements that overlap add each receipt once, but twins within one are both kept" {
  (ann, bo) = (Item.receipt(check_from("Ann", 5)), Item.receipt(check_from("Bo", 5)))
  var kept = Book(book.Appeal { title: "Roof" })
  add_to(edit kept, [ann, ann])
  add_to(edit kept, [ann, bo, ann, ann])
  expect kept.ledger.entries.values().map(it => it.receipt.payer.text)
    == ["Ann", "Ann", "Bo", "Ann"]
}

test "no text makes the reader panic" (cells: List<Text>, kind: Kind) {
  _ = read_rows(cells.join(","), kind, true)
  _ = read_rows("name,amount,date,installments\nAnn,5,{cells.join(",")}", kind, false)
}

test "a statement that drops the apostrophes repeats the same receipt" {
  var kept = Book(book.Appeal { title: "Roof" })
  add_to(edit kept, [:receipt(check_from("Lee's Bakery", 5, memo: "Ann's pledge"))])
  expect not_yet_in(kept, [:receipt(check_from("LEES BAKERY", 5, memo: "ANNS PLEDGE"))]).is_empty()
}
