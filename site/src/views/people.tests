import test_tabs { BrowserTab, css, open_tab, role }
import ./steps { confirm, figures, open_receipt, text_of }

with test_tabs

fn thanked(tab: BrowserTab) -> List<Text> {
  tab.texts(css(".thank .chip")).map(chip => chip.replace(" ×", ""))
}

test "thanking more people for a gift adds no more to the total" {
  tab = open_tab("/")
  open_receipt(tab, "June Park")
  for name in ["Min Park", "Joon Park", "MIN PARK"] {
    tab.type("Thank", name)
    tab.press_in("Thank", "enter")
  }

  expect thanked(tab) == ["June Park", "Min Park", "Joon Park"]
  confirm(tab)
  expect figures(tab) == ["$87,050", "$40,000", "$47,050"]
}

test "the names to thank follow the verdict, but one that's taken off stays off" {
  tab = open_tab("/")
  expect thanked(tab) == ["Eleanor Whitfield", "The Bluebird Foundation", "Henry Whitfield"]
  tab.click(css(".chip:nth-of-type(2) .chip-remove"))
  tab.click("Link to Keller Hardware’s promise")
  expect thanked(tab) == ["Keller Hardware"]
}

test "a relationship is remembered with the verdict that brought it to light" {
  tab = open_tab("/")
  expect tab.count(css(".remember")) == 0
  open_receipt(tab, "Leo Castellano")
  expect text_of(tab, ".advice .badge") == "Unsure"
  tab.type(css(".remember select"), "spouse")
  confirm(tab)
  saved = tab.stored(:unsent, "appeal") else ""
  expect saved.contains(`{"payer":"Leo Castellano","kind":"spouse","donor":"Ruth Castellano"}`)
}

test "a promise or a match that no clue points to is found by name" {
  tab = open_tab("/")
  open_receipt(tab, "June Park")
  tab.type("Find another promise or match", "grace")
  tab.click(css("[role=option] span", text: "Grace Adeyemi’s promise"))
  expect text_of(tab, ".linked h3") == "Grace Adeyemi" and text_of(tab, ".stamp") == "Old promise"

  tab.type("Amount for Grace Adeyemi’s $1,200 promise", "100")
  tab.type("Find another promise or match", "Zed Young")
  tab.click(css("[role=option] span", text: "A match for Zed Young"))
  confirm(tab)
  expect text_of(tab, ".legend b") == "$11,950 | $50 | $28,000 | $46,950"
}

fn thank_too(tab: BrowserTab, name: Str) {
  tab.type("Thank", name)
  tab.press_in("Thank", "enter")
}

fn enter_pledge(tab: BrowserTab, donor: Str, amount: Str) {
  tab.click("Pledges")
  tab.click("Add a pledge")
  tab.type(role(:field, "Donor"), donor)
  tab.type("Total promised", amount)
  tab.click("Save")
  tab.click("Queue")
}

test "adding a name to thank doesn't stop a pledge that's entered next from being suggested" {
  tab = open_tab("/")
  open_receipt(tab, "June Park")
  thank_too(tab, "Min Park")
  enter_pledge(tab, "June Park", "150")
  expect text_of(tab, ".stamp") == "Old promise" and thanked(tab) == ["June Park", "Min Park"]
}

type Touch = thanks_more | thanks_fewer | notes_tie | calls_it_new | types_amount

test "the verdict follows the suggestion until the officer sets its parts, and not after" {
  set_time_limit(120s)
  touch = each(Touch.all)
  tab = open_tab("/")
  open_receipt(tab, "Leo Castellano")
  match touch {
    :thanks_more => thank_too(tab, "Min Park")
    :thanks_fewer => tab.click(css(".chip:nth-of-type(2) .chip-remove"))
    :notes_tie => tab.type(css(".remember select"), "spouse")
    :calls_it_new => tab.click("Call it new")
    :types_amount => tab.type("Amount for Ruth Castellano’s $4,500 promise", "1500")
  }

  enter_pledge(tab, "Leo Castellano", "1500")
  expect text_of(tab, ".linked h3") == match touch {
    :calls_it_new => ""
    :types_amount => "Ruth Castellano"
    else => "Leo Castellano"
  }
}
