// Statements that have more columns than a payer and a memo. Today is March 1, 2027.
import test_tabs { BrowserTab, role }
import ../rules/helpers { book_of, terms, to_match }
import ../rules/pledge { Terms }
import ./steps {
  advice, confirm, figures, import_rows, open_book, reminders, restore, text_of, to_thank,
}

with test_tabs

const grant = "Date,Payer,Donor,Amount,Memo\n2027-02-01,Harbor Charitable,Ann Lee,400,Grant 5521"

fn imported(promise: Terms, rows: Str) -> BrowserTab {
  tab = open_book(book_of([promise]))
  import_rows(tab, rows, "Import 1 receipt")
  tab
}

test "a donor who's named in another column isn't reminded, and her promise is paid" {
  tab = imported(terms("Ann Lee", 1000, "2027-01-01"), grant)
  expect reminders(tab) == "listed: ; held: Ann Lee"
  expect text_of(tab, ".slip dt, .slip dd") == "Donor | Ann Lee"
  expect text_of(tab, ".memo span") == "Grant 5521"
  expect advice(tab) == "Old promise | Likely"
  confirm(tab)
  expect figures(tab) == ["$1,000", "$400", "$600"]
  expect to_thank(tab) == "Ann Lee | Harbor Charitable"

  tab.click("Import")
  for rows in [grant, grant.replace("Donor,", "").replace("Ann Lee,", "")] {
    tab.type("Rows", rows)
    expect text_of(tab, "#repeats") == "Leaving out 1 receipt that you have already."
    expect tab.is_disabled("Import 0 receipts")
  }
}

test "the other columns outlast a correction, a reload and a backup" {
  tab = imported(
    to_match("Northwind Labs", 500, "Ann Lee", "2027-01-01"),
    "Date,Payer,Amount,First name,Last name,Type\n2027-02-01,Harbor Charitable,485,Ann,Lee,Match",
  )
  expect reminders(tab) == "listed: ; held: Northwind Labs"
  tab.click("Edit or remove this receipt")
  tab.click("Edit")
  expect tab.value(role(:field, "Memo")) == ""
  tab.type(role(:field, "Amount"), "480")
  tab.click("Save")
  tab.reload()
  expect reminders(tab) == "listed: ; held: Northwind Labs"

  tab.click("This appeal")
  tab.click("Download a backup")
  backup = tab.downloads()[0].text()
  expect advice(tab) == "Old promise | Likely"
  confirm(tab)
  expect figures(tab) == ["$500", "$480", "$20"]

  restore(tab, backup)
  expect text_of(tab, ".slip dt, .slip dd") == "First name | Ann | Last name | Lee | Type | Match"
  expect reminders(tab) == "listed: ; held: Northwind Labs"
}

test "a blank cell isn't shown, and a heading is no clue" {
  tab = imported(
    terms("Ann Lee", 1000, "2027-01-01"),
    "Date,Payer,Amount,Donor,Ann Lee\n2027-02-01,Harbor Charitable,400, ,no",
  )
  expect text_of(tab, ".slip dt, .slip dd") == "Ann Lee | no"
  expect advice(tab) == "New gift | Clear"
  expect reminders(tab) == "listed: Ann Lee | $1,000; held: "
}
