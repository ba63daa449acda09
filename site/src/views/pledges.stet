// Every pledge, and how far each has got.
import fields
import icons { Icon }
import time { Date }
import extra/data_table { DataTable }
import widgets/menus
import widgets/toasts
import ../desk
import ../rules/money { Money }
import ../rules/names { Name }
import ../rules/pledge { Pledge }
import ../rules/receipt { PledgeId }
import ../store
import ./download { DownloadButton }
import ./importer { ImportButton }
import ./pledge_form { Original, PledgeForm }
import ./show
import ./timeline { Timeline }
import ./wording

table Status  | label: Str {
  overdue     | "Overdue"
  on_hold     | "May be in queue"
  on_track    | "On track"
  fulfilled   | "Fulfilled"
  written_off | "Written off"
}

data Row {
  id: Int,
  donor: Text,
  promised: Money,
  paid: Money,
  written_off: Money,
  owed: Money,
  next_due: Date?,
  status: Status,
}

Row is fields.Fields

// The form is open while this is there. It has no original for a new pledge.
data Form { original: Original? = none }

pub view PledgesScreen() {
  var form: Form? = none

  live columns = [
    data_table.column("donor", "Donor", cell_class: "wrap"),
    data_table.column("status", "Status", filter: true),
    data_table.column(
      "schedule",
      "Installments",
      width: 300,
      cell_class: "wide-only",
      has_data: false,
    ),
    data_table.column("next_due", "Next due"),
    data_table.column("promised", "Promised"),
    data_table.column("paid", "Paid"),
    data_table.column("owed", "Still owed"),
    data_table.actions_column("Actions"),
  ]

  live rows = store.ledger.pledges.map((id, pledge) => row_for(id, pledge))
  live table = data_table.table(@rows, row => "{row.id}", @columns, default_sort: "donor")

  <section class="screen">
    <header>
      <hgroup>
        <h2>"Pledges"</h2><p>"A promise counts toward the total from the day that it’s made."</p>
      </hgroup>
      <DownloadButton disabled={@rows.is_empty()} on.click={download_rows(@table.matching_rows())}/>
      <ImportButton kind={:pledges}/>
      <button class="primary" on.click={@form = Form {}}>
        <Icon name={icons.plus}/>"Add a pledge"
      </button>
    </header>
    <DataTable table={@table} label="Pledges" empty="There are no pledges yet.">
      view cell(row, field) {
        <Cell row={row} field={field} on.edit={@form = Form { original: value }}/>
      }
    </DataTable>
    if @form is some(form) {
      <PledgeForm original={form.original} on.close={@form = none}/>
    }
  </section>
}

fn row_for(id: PledgeId, pledge: Pledge) -> Row {
  Row {
    id: Int(id),
    donor: pledge.terms.donor.text,
    promised: pledge.terms.amount,
    paid: pledge.paid,
    written_off: pledge.written_off,
    owed: pledge.outstanding(),
    next_due: pledge.next_installment()?.due,
    status: status_of(id, pledge),
  }
}

// A filter or a download of the overdue ones mustn't become a second list of people to chase.
fn status_of(id: PledgeId, pledge: Pledge) -> Status {
  if desk.overdue.to_remind.any(it => it.id == id) { return :overdue }
  if desk.overdue.on_hold.any(it => it.id == id) { return :on_hold }
  if pledge.outstanding() > 0 { return :on_track }
  if pledge.written_off > 0 { :written_off } else { :fulfilled }
}

view Cell(row: Row, field: Str, on.edit: Original) {
  pledge = store.ledger.pledges.get(PledgeId(row.id)) else return

  match field {
    "donor" => {
      {row.donor}
      if pledge.terms.matching is some(employee) {
        <small class="muted">" matching {employee.text}"</small>
      }
    }
    "status" => <span
      class="badge"
      class.danger={row.status == :overdue}
      class.warning={row.status == :on_hold}
      class.success={row.status == :fulfilled}
    >
      {row.status.label}
    </span>
    "schedule" => <Timeline pledge={pledge} has_labels={false}/>
    "next_due" => if row.next_due is some(day) { {show.date(day)} }
    "promised" => "{show.sum(row.promised)}"
    "paid" => "{show.sum(row.paid)}"
    "owed" => "{show.sum(row.owed)}"
    else => <Actions id={PledgeId(row.id)} pledge={pledge} on.edit={on.edit(value)}/>
  }
}

view Actions(id: PledgeId, pledge: Pledge, on.edit: Original) {
  live whose = "{pledge.terms.donor.text}’s pledge"

  <menus.Menu class="ghost icon small" aria-label="Actions for {@whose}">
    view label() { <Icon name={icons.ellipsis}/> }
    <menus.MenuItem on.click={on.edit(Original { id, terms: pledge.terms })}>"Edit"</menus.MenuItem>
    if pledge.outstanding() > 0 {
      <menus.MenuItem on.click={write_off(id, @whose)}>
        "Write off the last {show.sum(pledge.outstanding())}"
      </menus.MenuItem>
    }
    if pledge.written_off > 0 {
      <menus.MenuItem on.click={reinstate(id, pledge.terms.donor, @whose)}>
        "Reinstate {show.sum(pledge.written_off)}"
      </menus.MenuItem>
    }
    <menus.MenuItem on.click={remove(id, @whose)}>"Remove"</menus.MenuItem>
  </menus.Menu>
}

fn write_off(id: PledgeId, whose: Str) {
  store.change("Wrote off the rest of {whose}", book => book.ledger.write_off(id))
}

fn reinstate(id: PledgeId, donor: Name, whose: Str) {
  given = store.book.new_gifts_from(donor)
  if store.change("Reinstated {whose}", book => book.ledger.reinstate(id)) and given > 0 {
    toasts.show(wording.earlier_gifts(given), kind: :warning, duration: 20s)
  }
}

fn remove(id: PledgeId, whose: Str) {
  store.change("Removed {whose}", book => book.ledger.remove_pledge(id))
}

fn download_rows(rows: [Row]) {
  headings: List<Text> = ["Donor", "Status", "Promised", "Paid", "Written off", "Still owed"]
  download.save_sheet("pledges", headings, rows.map(it => {
    cells: List<Text> = [
      it.donor,
      it.status.label,
      "{it.promised}",
      "{it.paid}",
      "{it.written_off}",
      "{it.owed}",
    ]
    cells
  }))
}
