// The promises that are overdue or coming due: those whose donors may be reminded, and those that a
// receipt is holding.
import icons { Icon }
import locale
import time
import ../desk
import ../rules/pledge { days_of_notice }
import ../rules/receipt { ReceiptId }
import ../rules/reminders { Due }
import ../screens
import ../store
import ./download { DownloadButton }
import ./letter { LetterDialog }
import ./show
import ./timeline { Timeline }

// A big import can hold one reminder many times over, and the first few are enough to go on.
const most_holds_shown = 3

pub view OverdueScreen() {
  live to_remind = desk.overdue.to_remind
  live late_on_hold = desk.overdue.on_hold
  live coming_on_hold = desk.coming_due.on_hold

  <div class="lists">
    <section id="to-remind" class="screen" tabindex="-1">
      <header>
        <hgroup>
          <h2>"To remind"</h2>
          <p>"{tally(@to_remind, "overdue")}. Nothing in the queue looks like theirs."</p>
        </hgroup>
        <DownloadButton
          disabled={@to_remind.is_empty()}
          on.click={download_list("reminders", "Overdue", "Due since", @to_remind)}
        />
      </header>
      for it in @to_remind { <Card due={it}><Remind due={it}/></Card> }
      if @to_remind.is_empty() { <p class="nothing">"Nobody needs a reminder today."</p> }
    </section>
    <ComingDue/>
    <section id="on-hold" class="screen">
      <header>
        <hgroup>
          <h2>"Don’t remind yet"</h2>
          <p>
            "{tally(@late_on_hold, "overdue")}. "
            if not @coming_on_hold.is_empty() { "{tally(@coming_on_hold, "coming due")}. " }
            "Their money may be in the queue."
          </p>
        </hgroup>
      </header>
      for it in @late_on_hold + @coming_on_hold {
        <Card due={it}><Holds receipts={it.held_by}/></Card>
      }
      if @late_on_hold.is_empty() and @coming_on_hold.is_empty() {
        <p class="nothing">"No reminder is waiting on a verdict."</p>
      }
    </section>
  </div>
}

view ComingDue() {
  live listed = desk.coming_due.to_remind
  live held = desk.coming_due.on_hold.size

  <section id="coming-due" class="screen">
    <header>
      <hgroup>
        <h2>"Coming due"</h2>
        <p>
          "{tally(@listed, "coming due")}."
          if @held > 0 { " “Don’t remind yet” has {@held} more." }
        </p>
      </hgroup>
      <DownloadButton
        aria-label="Download what’s coming due"
        disabled={@listed.is_empty()}
        on.click={download_list("coming-due", "Amount", "Due", @listed)}
      />
    </header>
    for it in @listed { <Card due={it}><Remind due={it}/></Card> }
    if @listed.is_empty() {
      <p class="nothing">
        if @held > 0 {
          "Nobody can be reminded early until their receipts have verdicts."
        } else {
          "A promise that’s up to date appears here {days_of_notice} days before its next installment."
        }
      </p>
    }
  </section>
}

fn tally(list: [Due], state: Str) -> Text {
  "{show.sum(list.sum(it => it.amount))} {state} on {list.size.with_noun("promise", "promises")}"
}

view Card(due: Due, children: view()) {
  <article class="sheet">
    <header>
      <div><h3>{due.pledge.terms.donor.text}</h3><p>{show.terms(due.pledge.terms)}</p></div>
      <div class="figure"><b>{show.sum(due.amount)}</b><p>{timing(due)}</p></div>
    </header>
    <Timeline pledge={due.pledge}/>
    <footer>children()</footer>
  </article>
}

fn timing(due: Due) -> Text {
  days_left = time.days_between(store.today, due.date())
  if due.is_late { return "{(-days_left).with_noun("day", "days")} late" }
  if days_left == 0 { return "{show.date(due.date())}, today" }
  "{show.date(due.date())}, in {days_left.with_noun("day", "days")}"
}

view Remind(due: Due) {
  var is_writing = false
  live donor = due.pledge.terms.donor.text

  // A donor can be in both lists.
  live label = "Write a reminder to {@donor}{if due.is_late { "" } else { ", coming due" }}"

  fn mark_reminded() {
    (id, today) = (due.id, store.today)
    @is_writing = false
    store.change("Reminded {@donor}", book => book.ledger.note_reminder(id, today))
  }

  <button class="small" aria-label={@label} on.click={@is_writing = true}>
    <Icon name={icons.mail}/>"Write a reminder"
  </button>
  if due.pledge.reminded_on is some(day) {
    <span class="badge">"Reminded {show.date(day)}"</span>
  }
  if @is_writing {
    // Once an installment is paid, the next may be coming due for the same amount.
    <LetterDialog
      key={(due.amount, if due.is_late { none } else { some(due.date()) })}
      title="A reminder to {@donor}"
      wording={if due.is_late { reminder(due) } else { early_reminder(due) }}
      done_label="Mark as reminded"
      on.done={mark_reminded()}
      on.close={@is_writing = false}
    />
  }
}

view Holds(receipts: [ReceiptId]) {
  for id in receipts[..min(receipts.size, most_holds_shown)] {
    receipt = store.ledger.entries.get(id)?.receipt else continue
    <button
      class="small hold"
      on.click={
        desk.choose(id)
        screens.go_to(:queue)
      }
    >
      <Icon name={icons.inbox}/>
      "Decide {show.sum(receipt.amount)} from {receipt.payer.text}"
    </button>
  }
  if receipts.size > most_holds_shown {
    <small class="muted">"and {receipts.size - most_holds_shown} more"</small>
  }
}

fn reminder(overdue: Due) -> Text {
  terms = overdue.pledge.terms
  """
    Dear {terms.donor.text},

    Thank you again for promising {show.sum(terms.amount)} to our appeal, “{store.appeal.title}”. Our records show that {show.sum(overdue.amount)} has fallen due since {locale.date(overdue.date())}, and hasn’t reached us yet.

    If it’s on its way, or was sent under another name, please tell us and we’ll put it right.
    """
}

// The whole promise is left out, so that the only sum in it is the one that's asked for.
fn early_reminder(coming: Due) -> Text {
  """
    Dear {coming.pledge.terms.donor.text},

    Thank you again for your promise to our appeal, “{store.appeal.title}”. This is just a friendly note that {show.sum(coming.amount)} is due on {locale.date(coming.date())}.

    If it’s already on its way, thank you. We’re so glad to have your support.
    """
}

fn download_list(name: Str, amount_heading: Str, date_heading: Str, list: [Due]) {
  rows = list.map(it => {
    reminded = if it.pledge.reminded_on is some(day) { "{day}" } else { "" }
    row: List<Text> = [
      it.pledge.terms.donor.text,
      "{it.amount}",
      "{it.date()}",
      "{it.pledge.outstanding()}",
      reminded,
    ]
    row
  })

  download.save_sheet(
    name,
    ["Donor", amount_heading, date_heading, "Still owed", "Last reminded"],
    rows,
  )
}
