// Brings in rows from a bank statement or a spreadsheet, after showing how they were read.
import icons { Icon }
import locale
import uploads
import widgets/dialog
import ../dialogs
import ../rules/imports
import ../rules/sheet { Record, Kind }
import ../store
import ./show
import ./wording

const most_previewed = 4

table example(kind: Kind) -> Str {
  :receipts => "Date,Payer,Amount,Memo\n2027-01-05,Ada Moreno,250,Roof appeal"
  :pledges  => "Donor,Amount,First due,Installments,How often\nAda Moreno,1000,2027-01-05,4,quarterly"
}

pub view ImportButton(kind: Kind) {
  <button on.click={dialogs.open(:import_sheet(kind))}><Icon name={icons.upload}/>"Import"</button>
}

pub view ImportDialog(kind: Kind, on.close) {
  var text = ""
  var is_month_first = locale.is_month_first()

  live reading = sheet.read_rows(@text, kind, @is_month_first)
  live sifted = imports.sift(store.book, @reading.records)
  live fresh = @sifted.fresh
  live doubts = @fresh.filter_map(it => doubt_about(it))

  fn submit() {
    records = copy @reading.records
    done = "Imported {count(@fresh.size, kind)}"
    if store.change(done, book => imports.add_to(edit book, records)) { on.close() }
  }

  <dialog.AlertDialog aria-label="Import {kind.name}" on.close={on.close()}>
    <form on.submit={submit()}>
      <h2>"Import {kind.name}"</h2>
      <SheetField example={example(kind)} text={edit @text} is_month_first={edit @is_month_first}/>
      if not @fresh.is_empty() { <Preview records={@fresh}/> }
      if @sifted.repeats > 0 {
        <p id="repeats" class="muted">
          "Leaving out {count(@sifted.repeats, kind)} that you have already."
        </p>
      }
      if @sifted.altered > 0 {
        <p id="altered" class="muted">
          "Leaving out {count(@sifted.altered, kind)} that you imported before, and then corrected or removed."
        </p>
      }
      if not @doubts.is_empty() {
        <Warnings id="doubts" title="These may count twice:" lines={@doubts}/>
      }
      if not @reading.problems.is_empty() {
        <Warnings title="These can’t be imported:" lines={@reading.problems}/>
      }
      <footer>
        <button type="button" class="ghost" on.click={on.close()}>"Cancel"</button>
        <button class="primary" disabled={@fresh.is_empty()}>
          "Import {count(@fresh.size, kind)}"
        </button>
      </footer>
    </form>
  </dialog.AlertDialog>
}

pub view SheetField(example: Str, edit text: Text, edit is_month_first: Bool) {
  var is_file_unreadable = false

  action read_file(file: File) {
    restart if running

    contents = await Files.read_text(file)
    @is_file_unreadable = contents is none
    @text = contents else ""
  }

  <uploads.DropZone class="stack" on.files={if value.first() is some(file) { read_file(file) }}>
    <label>
      "Paste rows with their headings, or drop a CSV file"
      <textarea
        aria-label="Rows"
        wrap="off"
        placeholder={example}
        value={edit @text}
        on.input={@is_file_unreadable = false}
      ></textarea>
    </label>
    <div class="row">
      <uploads.FileButton
        accept=".csv,.tsv,.txt"
        multiple={false}
        on.files={if value.first() is some(file) { read_file(file) }}
      >
        "Choose a file"
      </uploads.FileButton>
      <label>
        <input type="checkbox" checked={edit @is_month_first}/>"1/5/27 means January 5"
      </label>
    </div>
  </uploads.DropZone>
  if @is_file_unreadable {
    <p class="alert danger">
      "That file isn’t UTF-8 text. Save it as “CSV UTF-8”, or paste its rows."
    </p>
  }
}

fn count(number: Int, kind: Kind) -> Text {
  if kind == :receipts {
    number.with_noun("receipt", "receipts")
  } else {
    number.with_noun("pledge", "pledges")
  }
}

view Preview(records: [Record]) {
  <ul class="preview">
    for index, record in records[..min(records.size, most_previewed)] key index {
      (name, amount, date) = record.parts()
      <li>
        <span>{name.text}</span>
        <span class="muted">{locale.date(date)}</span>
        <b>{show.sum(amount)}</b>
      </li>
    }
    <li class="sum">
      <span class="muted">
        if records.size > most_previewed { "and {records.size - most_previewed} more" }
      </span>
      <span class="muted">"In all"</span>
      <b id="import-sum">{show.sum(records.sum(it => it.parts().1))}</b>
    </li>
  </ul>
}

// A pledge is counted as soon as it's imported, where a receipt has the queue to go through.
fn doubt_about(record: Record) -> Text? {
  :pledge(terms) = record else return none
  if store.book.has_pledge_like(terms) {
    return "{terms.donor.text}: they have a pledge of {show.sum(terms.amount)} already."
  }

  given = store.book.new_gifts_from(terms.donor)
  if given > 0 { "{terms.donor.text}: {wording.counted_as_new(given)}" } else { none }
}

pub view Warnings(title: Str, lines: [Text], ...div) {
  <div class="alert warning" ...>
    <div>
      <strong>{title}</strong>
      <ul class="problems">
        for index, line in lines key index { <li>{line}</li> }
      </ul>
    </div>
  </div>
}
