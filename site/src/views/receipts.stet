// Every receipt, with how its verdict divided it.
import fields
import icons { Icon }
import locale
import time { Date }
import extra/data_table { DataTable }
import ../desk
import ../dialogs
import ../rules/draft { Draft, Stamp }
import ../rules/money { Money }
import ../rules/receipt { Entry, ReceiptId }
import ../screens
import ../store
import ./download { DownloadButton }
import ./importer { ImportButton }
import ./payouts { Payouts }
import ./show

data Row {
  id: Int,
  date: Date,
  payer: Text,
  memo: Text,
  payout: Text,
  amount: Money,
  verdict: Text,
  credited: Text,
  old_promise: Money,
  new_money: Money,
  stamp: Stamp?,
}

Row is fields.Fields

pub view ReceiptsScreen() {
  live columns = [
    data_table.column("date", "Date"),
    data_table.column("payer", "Payer", cell_class: "wrap", also_shows: ["memo", "payout"]),
    data_table.column("verdict", "Verdict", filter: true),
    data_table.column("credited", "For", cell_class: "wrap"),
    data_table.column("amount", "Amount"),
    data_table.column("old_promise", "Already counted"),
    data_table.column("new_money", "New money"),
    data_table.actions_column("Actions", width: 100),
  ]

  live rows = store.ledger.entries.map((id, entry) => row_for(id, entry))
  live table = data_table.table(@rows, row => "{row.id}", @columns, default_sort: "-date")

  <section class="screen">
    <header>
      <hgroup>
        <h2>"Receipts"</h2>
        <p>"To change a verdict, reopen it, and the receipt goes back to the queue."</p>
      </hgroup>
      <DownloadButton disabled={@rows.is_empty()} on.click={download_rows(@table.matching_rows())}/>
      <ImportButton kind={:receipts}/>
      <button class="primary" on.click={dialogs.open(:receipt(none))}>
        <Icon name={icons.plus}/>"Add a receipt"
      </button>
    </header>
    <Payouts/>
    <DataTable table={@table} label="Receipts" empty="Nothing has arrived yet.">
      view cell(row, field) { <Cell row={row} field={field}/> }
    </DataTable>
  </section>
}

fn row_for(id: ReceiptId, entry: Entry) -> Row {
  stamp = entry.verdict.map(it => Draft.of(it).stamp(entry.receipt))
  Row {
    id: Int(id),
    date: entry.receipt.date,
    payer: entry.receipt.payer.text,
    memo: entry.receipt.memo.text,
    payout: store.ledger.payout_of(entry).map(it => "{show.receipt(it)}, {locale.date(it.date)}")
      else "",
    amount: entry.receipt.amount,
    verdict: stamp?.label else "Waiting",
    credited: credited(entry),
    old_promise: entry.on_pledges(),
    new_money: entry.new_money(),
    stamp,
  }
}

fn credited(entry: Entry) -> Text {
  verdict = entry.verdict else return ""
  promises = verdict.payments.map(
    it => "{store.ledger.pledges.get(it.pledge)?.terms.donor.text else ""}’s promise"
  )
  (promises + verdict.matches.map(it => "Match for {it.employee.text}")).join(", ")
}

view Cell(row: Row, field: Str) {
  match field {
    "date" => "{show.date(row.date)}"
    "payer" => <div>
      {row.payer} if not row.memo.is_empty() { <div><small class="muted">{row.memo}</small></div> }
      if not row.payout.is_empty() {
        <div><small class="muted">"Part of {row.payout}"</small></div>
      }
    </div>
    "verdict" => <span class="badge" data-stamp={row.stamp?.name}>{row.verdict}</span>
    "credited" => "{row.credited}"
    "amount" => "{show.sum(row.amount)}"
    "old_promise" => if row.old_promise > 0 { {show.sum(row.old_promise)} }
    "new_money" => if row.new_money > 0 { {show.sum(row.new_money)} }
    else => {
      verb = if row.stamp is none { "Decide" } else { "Reopen" }
      <button
        class="small ghost"
        aria-label="{verb} {row.payer}, {show.date(row.date)}"
        on.click={take_to_desk(row)}
      >
        {verb}
      </button>
    }
  }
}

fn take_to_desk(row: Row) {
  id = ReceiptId(row.id)
  if row.stamp is none or desk.reopen(id, row.payer) {
    desk.choose(id)
    screens.go_to(:queue)
  }
}

// A payout has no line beside those of its items, so that a spreadsheet's sum counts it once.
fn download_rows(rows: [Row]) {
  has_items = rows.any(it => not it.payout.is_empty())
  var headings: List<Text> = [
    "Date", "Payer", "Amount", "Memo", "Verdict", "For", "Already counted", "New money",
  ]
  if has_items { headings.push("Payout") }
  download.save_sheet("receipts", headings, rows.map(it => {
    var cells: List<Text> = [
      "{it.date}",
      it.payer,
      "{it.amount}",
      it.memo,
      it.verdict,
      it.credited,
      "{it.old_promise}",
      "{it.new_money}",
    ]
    if has_items { cells.push(it.payout) }
    cells
  }))
}
