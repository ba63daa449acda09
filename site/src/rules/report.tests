import ./helpers { check_from, match_from }

fn payout(amount: Amount) -> Receipt {
  check_from("Harbor Giving", amount, "2027-02-01", "Batch 7")
}

fn read_for(amount: Amount, text: Str) -> Report { read(text, payout(amount), true) }

test "a row makes a gift and a match, and its employer, match and fee say nothing of the gift" {
  text = each(
    "Donor,Employer,Amount,Match,Fee\nAnn Lee,Northwind Labs,500,250,30",
    "FEE;Last Name;First Name;Company;Match;Amount\n-30;Lee;Ann;Northwind Labs;250;$500",
    "Donor,Employer,Company,Amount,Match,Fee\nAnn Lee,Northwind Labs,Acme,500,250,\n,,,,,30",
    "Donor,First name,Last name,Company,Amount,Match,Fee\n,Ann,Lee,Northwind Labs,500,250,30\nBo,,,,0,,",
  )

  items = [
    check_from("Ann Lee", 500, "2027-02-01"),
    match_from("Northwind Labs", 250, "Ann Lee", "2027-02-01"),
  ]
  found = read_for(720, text)
  expect found == Report { items, fees: 30, problems: [] }
  expect (found.gifts(), found.matches()) == (500, 250) and found.flaw(payout(720)) is none
}

test "items have their row's date, memo and other cells" {
  text = "Donor,First name,Last name,Employer,Amount,Match,Date,Memo,Fund\nLee Fund,Ann,,Acme,5,5,1/20/27,Hi,Roof"
  found = read_for(10, text).items
  cells = [Cell { heading: "First name", text: "Ann" }, Cell { heading: "Fund", text: "Roof" }]
  expect found.map(it => it.payer.text) == ["Lee Fund", "Acme"]
  expect found.all(it => it.date == helpers.day("2027-01-20"))
  expect found.all(it => it.memo.text == "Hi" and it.memo.cells == cells)
}

test "one row that can't be read refuses a report that would balance without it" {
  (row, why) = each(
    ("Cy Wu,,,50,,", "there’s a match, but no employer."),
    (",Acme,,50,,", "there’s no donor’s name."),
    (",,50,,,", "there’s no donor’s name."),
    ("Cy Wu,,-50,,,", "“-50” isn’t an amount."),
    ("Cy Wu,Acme,,yes,,", "“yes” isn’t an amount."),
    ("Cy Wu,,50,,3%,", "“3%” isn’t a fee."),
    ("Cy Wu,,50,,,soon", "“soon” isn’t a date."),
    ("Cy Wu,,1,250,,,", "there are more cells than headings."),
  )

  found = read_for(100, "Donor,Employer,Amount,Match,Fee,Date\nAnn Lee,,100\n{row}")
  expect found.problems == ["Line 3: {why}"] and found.flaw(payout(100)) == :unreadable
}

test "a report needs its headings, and some items" {
  for text in ["Donor,Match\nAnn,5", "First name,Amount\nAnn,5", "Amount\n5"] {
    expect read_for(5, text).problems[0].starts_with("The first line has to have")
  }

  for text in ["", "Donor,Amount", "Donor,Amount,Fee\n,,-5", "Donor,Amount\nAnn,0"] {
    expect read_for(5, text).flaw(payout(5)) == :no_items
  }
}

test "a report has to balance to the cent" {
  text = "Donor,Amount,Fee\nAnn Lee,1000,29.30"
  flaws = [Amount(970.69), 970.70, 970.71].map(it => read_for(it, text).flaw(payout(it)))
  expect flaws == [:over(0.01), none, :short(0.01)]
}

test "a report's sums are those of its rows" (drawn: List<(u16, u16, i8)>, any_text: Text) {
  lines = drawn.map(((gift, matched, fee)) => "\nAnn,Acme,{Money.units(gift)},{matched},{fee}")
  found = read_for(1, "Donor,Employer,Amount,Match,Fee{lines.join("")}")
  expect found.problems.is_empty()
  expect found.items.size == drawn.count(it => it.0 > 0) + drawn.count(it => it.1 > 0)
  expect found.gifts().units == drawn.sum(it => Int(it.0))
  expect found.matches().units == drawn.sum(it => Int(it.1) * 100)
  expect found.fees.units == drawn.sum(it => Int(it.2).abs() * 100)
  _ = read_for(1, "Donor,Amount,Fee\n{any_text}").flaw(payout(1))
}
