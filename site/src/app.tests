import test_tabs { css, open_tab }

with test_tabs

// The sample has pledges of 74,950, of which 27,900 is paid, and new gifts of 11,950.
test "the first visit shows the sample's total and its parts" {
  tab = open_tab("/")
  expect tab.texts(css(".equation dd")) == ["$86,900", "$39,850", "$47,050"]
  expect tab.texts(css(".legend li"))
    == ["New gifts $11,950", "New matches $0", "Promises kept $27,900", "Still promised $47,050"]
  expect tab.texts(css("#twice s")) == ["$114,800"]
  expect tab.texts(css("#goal")) == ["72% of $120,000"]
  expect tab.attribute(css(".band.kept"), "style") == "width: 23.25%;"
}
