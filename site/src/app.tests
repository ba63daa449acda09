import test_tabs { css, open_tab, role }
import ./views/steps { advice, confirm, figures, import_rows, reminders, text_of, to_thank }

with test_tabs

// The sample has pledges of 74,950, of which 27,900 is paid, and new gifts of 11,950.
test "the first visit shows the sample's total and its parts" {
  tab = open_tab("/")
  expect tab.texts(css(".equation dd")) == ["$86,900", "$39,850", "$47,050"]
  expect tab.texts(css(".legend li"))
    == ["New gifts $11,950", "New matches $0", "Promises kept $27,900", "Still promised $47,050"]
  expect tab.texts(css("#twice s")) == ["$114,800"]
  expect tab.texts(css("#goal")) == ["72% of $120,000"]
  expect tab.attribute(css(".band.kept"), "style") == "width: 23.25%;"
}

test "every screen fits a phone and a tablet" {
  set_time_limit(120s)
  tab = open_tab("/")
  tab.resize(each(360, 700, 780, 900, 1060), 800)
  for screen in screens.Screen.all {
    tab.visit("/?screen={screen.name}")
    expect not tab.overflows_horizontally(css("html"))
    expect not tab.overflows_horizontally(css("nav"))
  }
}

test "clicking and typing at random never breaks the page, or its sum" {
  set_time_limit(300s)
  screen = each(screens.Screen.all)
  tab = open_tab("/?screen={screen.name}")
  tab.run_random_steps(40)
  tab.visit("/")
  [raised, received, promised] =
    tab.texts(css(".equation dd")).map(cents) else panic("there are three figures")
  expect raised == received + promised
}

fn cents(figure: Str) -> Int {
  digits =
    figure.bytes.filter(byte => byte.is_digit()).parse_digits(10) else panic("a figure has digits")
  if figure.has('.') { digits } else { digits * 100 }
}

test "the example in README.md runs as it's shown" {
  set_time_limit(120s)
  tab = open_tab("/")
  tab.click("Start your own")
  tab.type(role(:field, "Name"), "Roof")
  tab.click("Start")
  tab.click("Pledges")
  pledges = """
    Donor,Amount,First due,Installments,How often,Matching
    Ann Lee,1000,2026-03-01,2,quarterly,
    Bo Park,600,2026-03-01,,,
    Cy Wu,250,2026-03-01,,,
    Northwind Labs,400,2026-04-01,,,Ann Lee
    """
  import_rows(tab, pledges, "Import 4 pledges")
  tab.click("Queue")
  statement = """
    Date,Payer,Amount,Memo
    2026-03-02,Ann Lee,500,
    2026-03-09,Harbor Charitable,600,Recommended by Bo Park
    2026-04-06,Northwind Labs,400,Match for Ann Lee
    2026-04-10,Di Fox,75,
    """
  import_rows(tab, statement, "Import 4 receipts")
  expect figures(tab) == ["$2,250", "$0", "$2,250"]
  expect reminders(tab) == "listed: Cy Wu | $250; held: Ann Lee | Bo Park | Northwind Labs"

  for expected in [
    ("Ann Lee", "Old promise | Clear", "Ann Lee"),
    ("Harbor Charitable", "Old promise | Likely", "Bo Park"),
    ("Northwind Labs", "Old promise | Clear", "Northwind Labs"),
    ("Di Fox", "New gift | Clear", ""),
  ] {
    expect (text_of(tab, ".slip h2"), advice(tab), text_of(tab, ".linked h3")) == expected
    confirm(tab)
  }

  expect figures(tab) == ["$2,325", "$1,575", "$750"]
  expect reminders(tab) == "listed: Ann Lee | $500 | Cy Wu | $250; held: "
  expect to_thank(tab) == "Ann Lee | Bo Park | Di Fox | Harbor Charitable | Northwind Labs"
}
