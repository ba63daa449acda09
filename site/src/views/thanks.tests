import json
import test_tabs { BrowserTab, css, open_tab, wait }
import ../rules/helpers { book_of, check_from, name }
import ../rules/receipt { Verdict }
import ./steps { confirm, figures, restore, text_of }

with test_tabs

fn after_the_foundations_check() -> BrowserTab {
  tab = open_tab("/")
  confirm(tab)
  tab.click("Thanks")
  tab
}

test "three people are thanked for one check, which is counted once" {
  tab = after_the_foundations_check()
  expect text_of(tab, ".people h3")
    == "Amara Singh | Eleanor Whitfield | Henry Whitfield | The Bluebird Foundation"
  expect tab.texts(css(".people li span")) == [
    "Sent $2,500",
    "Promise paid out of $10,000 from The Bluebird Foundation",
    "Had a hand in $10,000 from The Bluebird Foundation",
    "Sent $10,000",
  ]
  expect text_of(tab, "#thanks-summary")
    .starts_with("4 people to thank for 2 receipts worth $12,500.")

  tab.click("Download")
  amounts = tab.downloads()[0].text().lines()[1..].map(line => "{line.cut_last(',').1 else ""}")
  expect amounts == ["2500.00", "10000.00", "", ""]
}

test "thanking takes one person off the list, and leaves the total alone" {
  tab = after_the_foundations_check()
  tab.click("Write to Henry Whitfield")
  expect tab.value("Letter").contains("your part in the gift from The Bluebird Foundation")
  tab.click(css("dialog .primary"))
  tab.click("Mark Amara Singh as thanked")
  expect text_of(tab, ".people h3") == "Eleanor Whitfield | The Bluebird Foundation"
  expect text_of(tab, "#count-thanks") == "2"
  expect figures(tab) == ["$86,900", "$49,850", "$37,050"]

  tab.click("Thanked")
  tab.click("Put back Amara Singh")
  expect text_of(tab, "#count-thanks") == "3"
}

test "a double click doesn't also thank whoever moves up" {
  tab = after_the_foundations_check()
  tab.double_click("Mark Amara Singh as thanked")
  expect text_of(tab, "#count-thanks") == "3"
}

fn downloaded(tab: BrowserTab) -> List<Text> {
  tab.click("Download")
  file = tab.downloads().last() else panic("nothing was downloaded")
  file.text().lines()[1..].map(line => "{line.cut(',').0}: {line.cut_last(',').1 else ""}")
}

// Each receipt is for $50.
fn with_receipts_for(shares: [List<Text>]) -> BrowserTab {
  var kept = book_of([])
  for people in shares {
    id = kept.ledger.add_receipt(check_from("Ann Lee", 50))
    kept.ledger.decide(id, Verdict { to_thank: people.map(it => name(it)) })
  }

  tab = open_tab("/?screen=thanks")
  restore(tab, json.encode(kept))
  tab
}

test "twin receipts both count, and a shared one counts once in each list that it's in" {
  tab = with_receipts_for([["Ann Lee", "Bo Park", "Cy Wu"], ["Cy Wu"], []])
  tab.click("Mark Ann Lee as thanked")
  expect text_of(tab, "#thanks-summary").starts_with("2 people to thank for 2 receipts worth $100.")
  expect downloaded(tab) == ["Bo Park: 50.00", "Cy Wu: ", "Cy Wu: 50.00"]

  wait(1s)
  tab.click("Mark Bo Park as thanked")
  tab.click("Thanked")
  expect downloaded(tab) == ["Ann Lee: 50.00", "Bo Park: "]
}

test "a backup that names someone twice for one receipt lists the gift once" {
  tab = with_receipts_for([["Ann Lee", "ANN LEE"]])
  expect text_of(tab, ".people li span") == "Sent $50"
  expect downloaded(tab) == ["Ann Lee: 50.00"]
}
