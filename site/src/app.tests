import test_tabs { css, open_tab }

with test_tabs

// The sample has pledges of 74,950, of which 27,900 is paid, and new gifts of 11,950.
test "the first visit shows the sample's total and its parts" {
  tab = open_tab("/")
  expect tab.texts(css(".equation dd")) == ["$86,900", "$39,850", "$47,050"]
  expect tab.texts(css(".legend li"))
    == ["New gifts $11,950", "New matches $0", "Promises kept $27,900", "Still promised $47,050"]
  expect tab.texts(css("#twice s")) == ["$114,800"]
  expect tab.texts(css("#goal")) == ["72% of $120,000"]
  expect tab.attribute(css(".band.kept"), "style") == "width: 23.25%;"
}

test "every screen fits a phone and a tablet" {
  set_time_limit(120s)
  tab = open_tab("/")
  tab.resize(each(360, 700, 780, 900, 1060), 800)
  for screen in screens.Screen.all {
    tab.visit("/?screen={screen.name}")
    expect not tab.overflows_horizontally(css("html"))
    expect not tab.overflows_horizontally(css("nav"))
  }
}

test "clicking and typing at random never breaks the page, or its sum" {
  set_time_limit(300s)
  screen = each(screens.Screen.all)
  tab = open_tab("/?screen={screen.name}")
  tab.run_random_steps(40)
  tab.visit("/")
  [raised, received, promised] =
    tab.texts(css(".equation dd")).map(cents) else panic("there are three figures")
  expect raised == received + promised
}

fn cents(figure: Str) -> Int {
  digits =
    figure.bytes.filter(byte => byte.is_digit()).parse_digits(10) else panic("a figure has digits")
  if figure.has('.') { digits } else { digits * 100 }
}
