// A donor who has another name noted under Ties.
import test_tabs { BrowserTab }
import ../rules/book { Book }
import ../rules/helpers { book_of, check_from, name, terms, tie, to_match }
import ../rules/money { Amount }
import ../rules/pledge { Terms }
import ../rules/receipt { Verdict }
import ./steps {
  add_receipt, advice, arrives, confirm, figures, open_book, reminders, text_of, to_thank,
}

with test_tabs

fn with_other_name(promises: [Terms]) -> Book {
  book_of(promises, [tie("Ann Smith", :other_name, "Ann Lee")])
}

fn from_the_bank(amount: Amount) -> BrowserTab {
  kept =
    with_other_name([terms("Ann Lee", 1000, "2027-01-01"), terms("Ann Smith", 640, "2027-01-01")])
  arrives(kept, check_from("Harbor Bank", amount, "2027-01-05"))
}

test "a receipt that's beside a promise under one of her names holds the one under the other" {
  tab = from_the_bank(640)
  expect reminders(tab) == "listed: ; held: Ann Lee | Ann Smith"
  tab.click("Link to Ann Smith’s promise")
  tab.click("Overdue")
  expect text_of(tab, "#on-hold h3") == "Ann Lee | Ann Smith"
  tab.click("Queue")
  confirm(tab)
  expect reminders(tab) == "listed: Ann Lee | $1,000; held: "
  expect figures(tab) == ["$1,640", "$640", "$1,000"]
}

test "a receipt for all that she owes under both names holds both, and links nothing" {
  tab = from_the_bank(1640)
  expect advice(tab) == "New gift | Unsure"
  expect reminders(tab) == "listed: ; held: Ann Lee | Ann Smith"
}

test "a promised match is paid when its memo has her other name" {
  var kept = with_other_name([to_match("Northwind Labs", 500, "Ann Lee", "2027-01-01")])

  kept.ledger.decide(kept.ledger.add_receipt(check_from("Ann Smith", 500)), Verdict {})
  tab = arrives(kept, check_from("Northwind Labs", 500, "2027-01-05", "Match for Ann Smith"))
  expect advice(tab) == "Old promise | Clear"
  confirm(tab)
  expect figures(tab) == ["$1,000", "$1,000", "$0"]
}

test "she has one card to thank, whichever names her promises and her checks have" {
  set_time_limit(120s)
  tab = from_the_bank(640)
  tab.click("Link to Ann Smith’s promise")
  confirm(tab)
  expect to_thank(tab) == "Ann Lee | Harbor Bank"
  add_receipt(tab, "Ann Smith", "1000")
  confirm(tab)
  tab.click("Thanks")
  expect text_of(tab, ".people h3, .people li span")
    == "Ann Lee | Promise paid out of $640 from Harbor Bank | Sent $1,000 | Harbor Bank | Sent $640"
  tab.click("Mark Ann Lee as thanked")
  expect text_of(tab, ".people h3") == "Harbor Bank"
}

test "an older verdict that has both her names is one gift, and thanks under either count" {
  var kept = with_other_name([])
  id = kept.ledger.add_receipt(check_from("Ann Smith", 50, "2027-01-05"))
  kept.ledger.decide(id, Verdict { to_thank: [name("Ann Lee"), name("Ann Smith")] })
  kept.ledger.set_thanked(id, name("Ann Smith"), true)
  tab = open_book(kept)
  expect to_thank(tab) == ""
  tab.click("Thanks")
  tab.click("Thanked")
  tab.click("Put back Ann Lee")
  tab.click("To thank")
  expect text_of(tab, ".people h3, .people li span, .people small") == "Ann Lee | Sent $50 | Jan 5"
}

test "a memo with some of her other name holds her, and links nothing" {
  kept = with_other_name([terms("Ann Lee", 1000, "2027-01-01")])
  tab = arrives(kept, check_from("Harbor Bank", 300, "2027-01-05", "Smith"))
  expect reminders(tab) == "listed: ; held: Ann Lee"
  expect advice(tab) == "New gift | Unsure"
  expect text_of(tab, ".clues li:first-child")
    == "It has some of Ann Smith, which is their other name"
}
