import test_tabs { BrowserTab, css, open_tab, role }
import ./steps { open_receipt, text_of }

with test_tabs

fn add_tie(tab: BrowserTab, payer: Str, kind: Str, donor: Str) {
  tab.type(role(:field, "This payer"), payer)
  tab.type("is the", kind)
  tab.type(role(:field, "of this donor"), donor)
  tab.press_in(role(:field, "of this donor"), "enter")
}

test "a new tie changes the suggestion and holds a reminder, until it's forgotten" {
  tab = open_tab("/?screen=ties")
  add_tie(tab, "June Park", "spouse", "Walter Brandt")
  expect text_of(tab, "#count-overdue") == "1"
  tab.click("Queue")
  open_receipt(tab, "June Park")
  expect text_of(tab, ".linked h3") == "Walter Brandt"
  tab.click("Ties")
  tab.click("Forget that June Park is Walter Brandt’s spouse")
  expect text_of(tab, "#count-overdue") == "2"
}

test "a tie that's incomplete, circular or known already isn't added" {
  tab = open_tab("/?screen=ties")
  add_tie(tab, "", "spouse", "Walter Brandt")
  expect text_of(tab, "form .danger") == "Fill in both names."
  add_tie(tab, "walter brandt", "spouse", "Walter Brandt")
  expect text_of(tab, "form .danger") == "Those are the same name."
  add_tie(tab, "Marcus Okafor", "spouse", "Dana Lindqvist")
  expect text_of(tab, "form .danger") == "That’s known already."
  expect tab.count(css(".screen > ul > li")) == 7
}
