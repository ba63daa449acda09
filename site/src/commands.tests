import test_tabs { css, open_tab, role, wait }
import ./views/steps { figures, text_of }

with test_tabs

test "the queue can be worked from the keyboard" {
  tab = open_tab("/")
  for key in ["k", "j", "j", "k", "n", "c"] { tab.press(key) }
  expect figures(tab) == ["$87,650", "$40,600", "$47,050"]
  tab.press("ctrl+z")
  expect figures(tab) == ["$86,900", "$39,850", "$47,050"]
    and text_of(tab, ".slip h2") == "Dana Lindqvist"
}

test "a key that's held down gives one verdict" {
  tab = open_tab("/")
  tab.key_down("c")
  wait(1s)
  tab.key_repeat("c")
  expect tab.count(css(".tray li")) == 6
}

test "no verdict is given from a field, a dialog, a menu or another screen" {
  tab = open_tab("/")
  tab.press_in("Thank", "c")
  tab.press("escape")
  tab.click("This appeal")
  tab.press("c")
  tab.click("How it counts, and keys")
  tab.press("c")
  tab.click("Close")
  tab.click("Ties")
  tab.press("c")
  expect text_of(tab, "#count-queue") == "7"

  tab.press("a")
  expect tab.value(role(:field, "Payer")) == ""
}
