// The words that can make money new while its donor still owes.
import test_tabs { open_tab }
import ../rules/helpers { book_of, terms }
import ./steps { advice, confirm, figures, import_rows, open_book, open_receipt, text_of }

with test_tabs

test "“plus” or “additional” doesn't turn a payment on a pledge into a new gift" {
  rest = each("Pledge payment,Business Checking Plus", "Additional payment on my pledge,")
  tab = open_book(book_of([terms("Ann Lee", 1200, "2027-03-01", 4)]))
  import_rows(
    tab,
    "Payer,Amount,Date,Memo,Account\nAnn Lee,250,2027-01-05,{rest}",
    "Import 1 receipt",
  )
  confirm(tab)
  expect figures(tab) == ["$1,200", "$250", "$950"]
}

test "“a little extra” is split off as new, and marked Unsure" {
  tab = open_tab("/")
  open_receipt(tab, "Dana Lindqvist")
  expect advice(tab) == "Split | Unsure"
  expect tab.value("Amount for Marcus Okafor’s $6,000 promise") == "500"
  expect text_of(tab, "#new-gift") == "$250"
}
