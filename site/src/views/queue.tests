import test_tabs { css, open_tab, wait }
import ./steps { add_receipt, open_receipt, text_of }

with test_tabs

test "the queue lists the waiting receipts, oldest first, each with a guess" {
  tab = open_tab("/")
  expect tab.texts(css(".tray b"))
    == ["$10,000", "$750", "$600", "$1,800", "$150", "$1,500", "$1,250"]
  expect tab.texts(css(".guess")) == [
    "Old promise?", "Split?", "Employer match?", "Split?", "New gift?", "Old promise?",
    "Old promise?",
  ]
  expect tab.texts(css("#uncounted")) == ["$16,050, not counted yet"]
}

test "a receipt is shown beside the promises that it might fulfill, with the evidence" {
  tab = open_tab("/")
  expect tab.texts(css(".slip h2")) == ["The Bluebird Foundation"]
  expect tab.texts(css(".option h3")) == ["Eleanor Whitfield", "Keller Hardware"]
  expect tab.texts(css(".option .badge")) == ["Strong fit", "Long shot"]
  expect tab.texts(css(".clues li")) == [
    "The Bluebird Foundation is Eleanor Whitfield’s foundation",
    "Exactly what the next installment needs",
    "Arrived 3 days after it was due",
    "Exactly what’s still owed",
  ]

  tab.click(css(".payer", text: "June Park"))
  expect tab.count(css(".option")) == 0
  expect tab.is_visible("No open promise looks anything like this receipt.")
}

test "on a phone, the queue scrolls to keep up, and the next check is in sight after a verdict" {
  tab = open_tab("/")
  tab.resize(390, 700)
  for _ in 0..4 { tab.press("j") }
  tab.click("Confirm")
  wait(1s)
  row = tab.bounding_box(css(".tray [aria-current]"))
  expect 0.0 <= row.x and row.x + row.width <= 390.0
  slip = tab.bounding_box(css(".slip"))
  expect 50.0 <= slip.y and slip.y + slip.height <= 650.0
}

test "the check and the promise beside it show their own figures" {
  tab = open_tab("/")
  open_receipt(tab, "Dana Lindqvist")
  expect text_of(tab, ".slip .amount") == "$750" and text_of(tab, ".slip time") == "Feb 21, 2027"
  expect text_of(tab, ".memo span") == "This month, plus a little extra"
  expect text_of(tab, ".option header p")
    == "$4,000 still owed of $6,000 in 12 monthly installments"
}

test "a long list of candidates is cut short, but never hides one that's in the verdict" {
  tab = open_tab("/")
  add_receipt(tab, "Anonymous", "33")
  expect tab.count(css(".option")) == 3
  tab.type("Find another promise or match", "Keller")
  tab.click(css("[role=option] span", text: "Keller Hardware’s promise"))
  expect text_of(tab, ".linked h3") == "Keller Hardware"
  tab.click("Show 6 more")
  expect tab.count(css(".option")) == 10
}

test "each installment's date and amount can be read with the keyboard alone" {
  tab = open_tab("/")
  open_receipt(tab, "Dana Lindqvist")
  expect tab.count(css(".timeline [tabindex='0']")) == 1
  tab.focus(css(".timeline [tabindex='0']"))
  for (key, tip) in [
    ("right", "$500 due Mar 19: $500 to come"),
    ("left", "$500 due Feb 19: $500 to come"),
    ("home", "$500 due Oct 19, 2026: paid"),
  ] {
    tab.press(key)
    wait(1s)
    expect text_of(tab, "[role=tooltip]") == tip
  }
}
