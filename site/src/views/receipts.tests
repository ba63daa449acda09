import test_tabs { css, open_tab, role }
import ./steps { add_receipt, confirm, figures, open_receipt, row_with, text_of }

with test_tabs

test "a new receipt comes to the desk uncounted, and takes its donor off the reminders" {
  tab = open_tab("/")
  add_receipt(tab, "Mrs. Hilde Brandt", "40")
  expect text_of(tab, ".slip h2") == "Mrs. Hilde Brandt"
  expect figures(tab) == ["$86,900", "$39,850", "$47,050"]
  tab.click("Overdue")
  expect text_of(tab, "#to-remind h3") == "Grace Adeyemi"
}

test "a reminder that's being written is withdrawn when another tab enters the donor's check" {
  (writer, clerk) = (open_tab("/?screen=overdue"), open_tab("/"))
  writer.click("Write a reminder to Walter Brandt")
  expect writer.is_visible("Mark as reminded")
  add_receipt(clerk, "W. Brandt", "2500")
  expect not writer.is_visible("Mark as reminded")
}

test "a receipt that's entered twice is pointed out, and can be removed" {
  tab = open_tab("/")
  add_receipt(tab, "Zed Young", "75")
  expect tab.count(css("#twin")) == 0
  add_receipt(tab, "YOUNG, ZED", "75.00")
  expect tab.count(css("#twin")) == 1
  tab.click("Edit or remove this receipt")
  tab.click("Remove")
  expect text_of(tab, "#uncounted") == "$16,125, not counted yet"
}

test "correcting a receipt drops the verdict that was half made for it" {
  tab = open_tab("/")
  tab.click("Call it new")
  tab.click("Edit or remove this receipt")
  tab.click("Edit")
  tab.type(role(:field, "Amount"), "25,000")
  tab.click("Save")
  expect text_of(tab, ".stamp") == "Split" and text_of(tab, "#new-gift") == "$5,000"
}

test "the table shows how a receipt was divided, and reopening it takes that back" {
  tab = open_tab("/")
  open_receipt(tab, "Dana Lindqvist")
  confirm(tab)
  tab.click("Receipts")
  expect row_with(tab, "Dana")[2..]
    == ["Split", "Marcus Okafor’s promise", "$750", "$500", "$250", "Reopen"]
  tab.click("Download")
  expect tab.downloads()[0].text().contains("Split,Marcus Okafor’s promise,500.00,250.00")

  tab.click("Reopen Dana Lindqvist, Feb 21")
  expect text_of(tab, ".slip h2") == "Dana Lindqvist"
  expect figures(tab) == ["$86,900", "$39,850", "$47,050"]
}
