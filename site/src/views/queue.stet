// The main screen: the queue, and beside it the receipt whose turn it is.
import icons { Icon }
import widgets/menus
import ../desk
import ../dialogs
import ../rules/draft { Draft }
import ../rules/queue { Waiting }
import ../rules/receipt { ReceiptId }
import ../rules/suggestion { Reading }
import ../store
import ./candidates { Candidates }
import ./importer { ImportButton }
import ./show
import ./slip { Slip }
import ./verdict { VerdictForm }

pub view Queue() {
  if desk.current is some(current) and desk.reading is some(reading) {
    <div class="queue">
      <Tray current={current.id}/>
      <Desk key={current.id} waiting={current} reading={reading}/>
    </div>
  } else {
    <AllClear/>
  }
}

view Tray(current: ReceiptId) {
  task keep_current_in_view {
    restart on current

    await next_draw()
    Window.scroll_into_view("current-receipt")
  }

  <section class="tray" aria-label="The queue">
    <h2 class="eyebrow">"Awaiting a verdict"</h2>
    <p id="uncounted">"{show.sum(store.totals.waiting)}, not counted yet"</p>
    <ul>
      for it in desk.waiting { <Row waiting={it} is_current={it.id == current}/> }
    </ul>
    <div class="row">
      <button on.click={dialogs.open(:receipt(none))}>
        <Icon name={icons.plus}/>"Add a receipt"
      </button>
      <ImportButton kind={:receipts}/>
    </div>
  </section>
}

view Row(waiting: Waiting, is_current: Bool) {
  live suggestion = desk.read_receipt(waiting).suggestion
  live stamp = Draft.of(@suggestion.verdict).stamp(waiting.entry.receipt)

  <li>
    <button
      id={if is_current { "current-receipt" }}
      class="plain"
      aria-current={if is_current { "true" }}
      on.click={desk.choose(waiting.id)}
    >
      <span class="payer">{waiting.entry.receipt.payer.text}</span>
      <b>{show.sum(waiting.entry.receipt.amount)}</b>
      <small class="guess" data-stamp={@stamp.name}>"{@stamp.label}?"</small>
      <small>{show.date(waiting.entry.receipt.date)}</small>
      if store.ledger.payout_of(waiting.entry) is some(whole) {
        <small class="via">"via {whole.payer.text}"</small>
      }
    </button>
  </li>
}

view Desk(waiting: Waiting, reading: Reading) {
  live receipt = waiting.entry.receipt
  live payout = store.ledger.payout_of(waiting.entry)

  <div class="desk">
    <div class="paper">
      <Slip receipt={@receipt} payout={@payout} stamp={desk.draft.stamp(@receipt)}>
        <menus.Menu class="ghost icon small" aria-label="Edit or remove this receipt">
          view label() { <Icon name={icons.ellipsis}/> }
          <menus.MenuItem on.click={dialogs.open(:receipt(waiting))}>"Edit"</menus.MenuItem>
          if waiting.entry.payout is some(id) and @payout is some(whole) {
            <menus.MenuItem on.click={_ = desk.put_back(id, whole)}>
              "Put the payout back together"
            </menus.MenuItem>
          } else {
            <menus.MenuItem on.click={remove(waiting)}>"Remove"</menus.MenuItem>
          }
        </menus.Menu>
      </Slip>
      if queue.has_twin(waiting, store.ledger) {
        <p class="alert warning" id="twin">
          "Another receipt has this payer, amount and date. If it was entered twice, "
          if @payout is none {
            "remove this one."
          } else {
            "remove the other, or put this payout back together."
          }
        </p>
      }
    </div>
    <Candidates receipt={@receipt} reading={reading}/>
    <VerdictForm waiting={waiting} reason={reading.suggestion.reason}/>
  </div>
}

fn remove(waiting: Waiting) {
  store.change(
    "Removed the receipt from {waiting.entry.receipt.payer.text}",
    book => book.ledger.remove_receipt(waiting.id),
  )
}

view AllClear() {
  live is_new = store.ledger.entries.is_empty()

  <div id="on-desk" class="all-clear" tabindex="-1">
    <span class="seal">
      <Icon name={if @is_new { icons.inbox } else { icons.check_check }}/>
    </span>
    if @is_new {
      <h2>"Nothing has arrived yet"</h2>
      <p>
        "Record the pledges first. Then each receipt is shown beside the promises that it might keep."
      </p>
    } else {
      <h2>"Every receipt has a verdict"</h2>
      <p>"{show.sum(store.totals.raised)} is the honest total, with each gift counted once."</p>
    }
    <div class="row">
      if @is_new {
        <a class="button primary" href="?screen=pledges">"Record pledges"</a>
      }
      if store.to_thank.size > 0 {
        <a class="button primary" href="?screen=thanks">
          "Thank {store.to_thank.size.with_noun("person", "people")}"
        </a>
      }
      if desk.overdue.to_remind.size > 0 {
        <a class="button" href="?screen=overdue">
          "Write {desk.overdue.to_remind.size.with_noun("reminder", "reminders")}"
        </a>
      }
      <button on.click={dialogs.open(:receipt(none))}>
        <Icon name={icons.plus}/>"Add a receipt"
      </button>
      <ImportButton kind={:receipts}/>
    </div>
  </div>
}
