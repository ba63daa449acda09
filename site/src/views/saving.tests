// Where the appeal is saved, and how one that an older page saved gets there.
import test_tabs { BrowserTab, open_blank_tab, open_tab, role, wait }
import ../rules/helpers { older_appeal }
import ./steps { add_receipt, confirm, figures, import_rows, restore, text_of }

with test_tabs

fn open_older(text: Str, is_full: Bool = false) -> BrowserTab {
  tab = open_blank_tab()
  tab.store(:local, "appeal", text)
  tab.set_storage_full(is_full)
  tab.visit("/?screen=pledges")
  tab
}

fn add_bo_park(tab: BrowserTab) {
  tab.click("Add a pledge")
  tab.type(role(:field, "Donor"), "Bo Park")
  tab.type("Total promised", "50")
  tab.click("Save")
}

fn is_only_in_safer_place(tab: BrowserTab) -> Bool {
  tab.stored(:unsent, "appeal") is not none
    and not tab.stored_keys(:local).any(key => key.starts_with("appeal"))
}

type Way = verdict | receipt | sheet | backup | undo | redo

test "every way of changing the appeal saves it in the safer place, and nothing in the old one" {
  set_time_limit(120s)
  tab = open_tab("/")
  add_receipt(tab, "Zed Young", "5")
  for way in Way.all {
    before = tab.stored(:unsent, "appeal")
    match way {
      :verdict => confirm(tab)
      :receipt => add_receipt(tab, "Bo Park", "6")
      :sheet => import_rows(tab, "Date,Payer,Amount\n2027-02-01,Cy Wu,7", "Import 1 receipt")
      :backup => restore(tab, older_appeal)
      :undo => tab.click("Undo the last change")
      :redo => tab.click("Redo")
    }

    wait(1s)
    expect is_only_in_safer_place(tab) and tab.stored(:unsent, "appeal") != before
  }
}

// The memo is saved twice, so the padded appeal fills two thirds of the browser's room.
test "an older page's appeal is moved as it was, and work on it outlasts a reload" {
  set_time_limit(120s)
  older = older_appeal.replace("Ann's pledge", "x".repeat(each(1, 1_750_000)))
  tab = open_older(older)
  expect figures(tab) == ["$1,000", "$400", "$600"] and text_of(tab, "main > .danger, dialog") == ""
  expect is_only_in_safer_place(tab) and tab.stored(:unsent, "appeal") == older
  add_bo_park(tab)
  tab.reload()
  expect figures(tab) == ["$1,050", "$400", "$650"] and is_only_in_safer_place(tab)
}

test "a copy that turns up in the old place doesn't replace newer work" {
  tab = open_older(older_appeal)
  second = open_tab("/")
  add_bo_park(tab)
  tab.store(:local, "appeal", older_appeal)
  expect figures(tab)[0] == "$1,050" and figures(second)[0] == "$1,050"
  tab.reload()
  expect figures(tab)[0] == "$1,050" and figures(second)[0] == "$1,050"
  expect is_only_in_safer_place(tab)
}

test "an appeal that can't be moved yet opens where it is, and is moved once there's room" {
  tab = open_older(older_appeal, is_full: true)
  expect figures(tab) == ["$1,000", "$400", "$600"]
  expect tab.stored(:local, "appeal") == older_appeal
  tab.set_storage_full(false)
  add_bo_park(tab)
  tab.reload()
  expect figures(tab)[0] == "$1,050" and is_only_in_safer_place(tab)
}

test "an older page's appeal that can't be read is moved too, and the page says so" {
  tab = open_older("damaged")
  expect text_of(tab, "main > .danger").starts_with("The appeal that was saved here can’t be read")
  expect tab.stored(:unsent, "appeal") == "damaged"
}
