// The overdue promises: those whose donors may be reminded, and those that a receipt is holding.
import icons { Icon }
import locale
import time
import ../desk
import ../rules/receipt { ReceiptId }
import ../rules/reminders { Due }
import ../screens
import ../store
import ./download { DownloadButton }
import ./letter { LetterDialog }
import ./show
import ./timeline { Timeline }

// A big import can hold one reminder many times over, and the first few are enough to go on.
const most_holds_shown = 3

pub view OverdueScreen() {
  live to_remind = desk.overdue.to_remind
  live on_hold = desk.overdue.on_hold

  <div class="halves">
    <section id="to-remind" class="screen" tabindex="-1">
      <header>
        <hgroup>
          <h2>"To remind"</h2>
          <p>"{tally(@to_remind)}. Nothing in the queue looks like theirs."</p>
        </hgroup>
        <DownloadButton disabled={@to_remind.is_empty()} on.click={download_reminders()}/>
      </header>
      for it in @to_remind { <Card overdue={it}><Remind overdue={it}/></Card> }
      if @to_remind.is_empty() { <p class="nothing">"Nobody needs a reminder today."</p> }
    </section>
    <section id="on-hold" class="screen">
      <header>
        <hgroup>
          <h2>"Don’t remind yet"</h2>
          <p>"{tally(@on_hold)}. Their money may be in the queue."</p>
        </hgroup>
      </header>
      for it in @on_hold { <Card overdue={it}><Holds receipts={it.held_by}/></Card> }
      if @on_hold.is_empty() {
        <p class="nothing">"No reminder is waiting on a verdict."</p>
      }
    </section>
  </div>
}

fn tally(list: [Due]) -> Text {
  "{show.sum(list.sum(it => it.amount))} overdue on {list.size.with_noun("promise", "promises")}"
}

view Card(overdue: Due, children: view()) {
  live days_late = time.days_between(overdue.date(), store.today)

  <article class="sheet">
    <header>
      <div><h3>{overdue.pledge.terms.donor.text}</h3><p>{show.terms(overdue.pledge.terms)}</p></div>
      <div class="figure">
        <b>{show.sum(overdue.amount)}</b><p>"{@days_late.with_noun("day", "days")} late"</p>
      </div>
    </header>
    <Timeline pledge={overdue.pledge}/>
    <footer>children()</footer>
  </article>
}

view Remind(overdue: Due) {
  var is_writing = false
  live donor = overdue.pledge.terms.donor.text

  fn mark_reminded() {
    (id, today) = (overdue.id, store.today)
    @is_writing = false
    store.change("Reminded {@donor}", book => book.ledger.note_reminder(id, today))
  }

  <button class="small" aria-label="Write a reminder to {@donor}" on.click={@is_writing = true}>
    <Icon name={icons.mail}/>"Write a reminder"
  </button>
  if overdue.pledge.reminded_on is some(day) {
    <span class="badge">"Reminded {show.date(day)}"</span>
  }
  if @is_writing {
    <LetterDialog
      key={overdue.amount}
      title="A reminder to {@donor}"
      wording={reminder(overdue)}
      done_label="Mark as reminded"
      on.done={mark_reminded()}
      on.close={@is_writing = false}
    />
  }
}

view Holds(receipts: [ReceiptId]) {
  for id in receipts[..min(receipts.size, most_holds_shown)] {
    receipt = store.ledger.entries.get(id)?.receipt else continue
    <button
      class="small hold"
      on.click={
        desk.choose(id)
        screens.go_to(:queue)
      }
    >
      <Icon name={icons.inbox}/>
      "Decide {show.sum(receipt.amount)} from {receipt.payer.text}"
    </button>
  }
  if receipts.size > most_holds_shown {
    <small class="muted">"and {receipts.size - most_holds_shown} more"</small>
  }
}

fn reminder(overdue: Due) -> Text {
  terms = overdue.pledge.terms
  """
    Dear {terms.donor.text},

    Thank you again for promising {show.sum(terms.amount)} to our appeal, “{store.appeal.title}”. Our records show that {show.sum(overdue.amount)} has fallen due since {locale.date(overdue.date())}, and hasn’t reached us yet.

    If it’s on its way, or was sent under another name, please tell us and we’ll put it right.
    """
}

fn download_reminders() {
  rows = desk.overdue.to_remind.map(it => {
    reminded = if it.pledge.reminded_on is some(day) { "{day}" } else { "" }
    row: List<Text> = [
      it.pledge.terms.donor.text,
      "{it.amount}",
      "{it.date()}",
      "{it.pledge.outstanding()}",
      reminded,
    ]
    row
  })

  download.save_sheet(
    "reminders",
    ["Donor", "Overdue", "Due since", "Still owed", "Last reminded"],
    rows,
  )
}
