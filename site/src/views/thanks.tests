import test_tabs { BrowserTab, css, open_tab }
import ./steps { confirm, figures, text_of }

with test_tabs

fn after_the_foundations_check() -> BrowserTab {
  tab = open_tab("/")
  confirm(tab)
  tab.click("Thanks")
  tab
}

test "three people are thanked for one check, which is counted once" {
  tab = after_the_foundations_check()
  expect text_of(tab, ".people h3")
    == "Amara Singh | Eleanor Whitfield | Henry Whitfield | The Bluebird Foundation"
  expect tab.texts(css(".people li span")) == [
    "Sent $2,500",
    "Promise paid out of $10,000 from The Bluebird Foundation",
    "Had a hand in $10,000 from The Bluebird Foundation",
    "Sent $10,000",
  ]
  expect text_of(tab, "#thanks-summary")
    .starts_with("4 people to thank for 2 receipts worth $12,500.")

  tab.click("Download")
  amounts = tab.downloads()[0].text().lines()[1..].map(line => "{line.cut_last(',').1 else ""}")
  expect amounts == ["2500.00", "10000.00", "", ""]
}

test "thanking takes one person off the list, and leaves the total alone" {
  tab = after_the_foundations_check()
  tab.click("Write to Henry Whitfield")
  expect tab.value("Letter").contains("your part in the gift from The Bluebird Foundation")
  tab.click(css("dialog .primary"))
  tab.click("Mark Amara Singh as thanked")
  expect text_of(tab, ".people h3") == "Eleanor Whitfield | The Bluebird Foundation"
  expect text_of(tab, "#count-thanks") == "2"
  expect figures(tab) == ["$86,900", "$49,850", "$37,050"]

  tab.click("Thanked")
  tab.click("Put back Amara Singh")
  expect text_of(tab, "#count-thanks") == "3"
}

test "a double click doesn't also thank whoever moves up" {
  tab = after_the_foundations_check()
  tab.double_click("Mark Amara Singh as thanked")
  expect text_of(tab, "#count-thanks") == "3"
}
