import test_tabs { css, open_tab }
import ../rules/helpers { book_of }
import ./steps { advice, confirm, figures, import_rows, open_book, reminders, row_with, text_of }

with test_tabs

const statement =
  "Date,Payer,Amount\n2/3/2027,Walter Brandt,2500\n2027-02-26,Zed Young,40\nsoon,Bo,5"

test "a statement joins the queue uncounted, and importing it again adds nothing" {
  tab = open_tab("/")
  tab.click("Import")
  tab.type("Rows", statement)
  expect text_of(tab, "#import-sum") == "$2,540"
  expect text_of(tab, ".problems li") == "Line 4: “soon” isn’t a date."
  expect tab.is_visible("Feb 3, 2027")
  tab.click("Import 2 receipts")
  expect text_of(tab, "#uncounted") == "$18,590, not counted yet"
  expect figures(tab) == ["$86,900", "$39,850", "$47,050"]

  tab.click("Import")
  tab.type("Rows", statement)
  expect text_of(tab, "#repeats") == "Leaving out 2 receipts that you have already."
  expect tab.is_disabled("Import 0 receipts")
  tab.click("1/5/27 means January 5")
  expect tab.is_visible("Mar 2, 2027")
}

test "pledges come from a dropped file, as one step that can be undone" {
  tab = open_tab("/?screen=pledges")
  tab.add_file("old.csv", "text/csv", [0xff, 0xfe, 0xe9])
  tab.add_file(
    "new.csv",
    "text/csv",
    "Donor,Amount,Due\nAnn,100,2028-01-01\nBo,50,2028-01-01".bytes,
  )
  tab.click("Import")
  tab.drop_files(css(".drop-zone"), ["old.csv"])
  expect text_of(tab, "dialog .danger").starts_with("That file isn’t UTF-8 text.")
  tab.drop_files(css(".drop-zone"), ["new.csv"])
  tab.click("Import 2 pledges")
  expect figures(tab) == ["$87,050", "$39,850", "$47,200"]
  tab.click("Undo")
  expect figures(tab) == ["$86,900", "$39,850", "$47,050"]
}

test "a pledge that was imported and then corrected isn't counted again by the next import" {
  tab = open_tab("/?screen=pledges")
  rows = "Donor,Amount,Due\nAnn Lee,100,2028-01-01"
  import_rows(tab, rows, "Import 1 pledge")
  tab.click("Actions for Ann Lee’s pledge")
  tab.click("Edit")
  tab.type("Total promised", "150")
  tab.click("Save")
  tab.reload()

  tab.click("Import")
  tab.type("Rows", "{rows}\nBo Park,7,2028-01-01")
  expect text_of(tab, "#altered").starts_with("Leaving out 1 pledge that you imported before")
  expect tab.count(css("#repeats")) == 0
  tab.click("Import 1 pledge")
  expect figures(tab)[0] == "$87,057"
}

test "an import warns of a pledge whose money is counted as new, or that looks like one that's there" {
  tab = open_tab("/?screen=pledges")
  tab.click("Import")
  tab.type(
    "Rows",
    """
      Donor,Amount,Due
      Amara Singh,2500,2027-01-01
      "BRANDT, WALTER",5000,2027-01-01
      Walter Brandt,70,2027-01-01
      Zed Young,5000,2027-01-01
      """,
  )
  expect tab.texts(css("#doubts li")) == [
    "Amara Singh: $2,500 from them is counted as new already.",
    "BRANDT, WALTER: they have a pledge of $5,000 already.",
  ]
}

test "a pledge and its payment are read under their other headings" {
  set_time_limit(120s)
  tab = open_book(book_of([]))
  tab.click("Pledges")
  import_rows(
    tab,
    "Name,Total,Due,Instalments,Frequency\nAnn Lee,1000,2027-01-01,2,Semi-annual",
    "Import 1 pledge",
  )
  expect reminders(tab) == "listed: Ann Lee | $500; held: "
  import_rows(tab, "Received,From,Credit,Notes\n2027-01-05,Ann Lee,500,Thanks", "Import 1 receipt")
  expect advice(tab) == "Old promise | Clear" and text_of(tab, ".memo span") == "Thanks"
  confirm(tab)

  tab.click("Pledges")
  expect row_with(tab, "Ann Lee") == ["Ann Lee", "On track", "Jul 1", "$1,000", "$500", "$500"]
  tab.click("Download")
  expect tab.downloads()[0].text().lines() == [
    "Donor,Status,Promised,Paid,Written off,Still owed",
    "Ann Lee,On track,1000.00,500.00,0.00,500.00",
  ]
}
