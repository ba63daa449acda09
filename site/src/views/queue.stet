// The main screen: the queue, and beside it the receipt whose turn it is.
import icons { Icon }
import ../desk
import ../rules/draft { Draft }
import ../rules/queue { Waiting }
import ../rules/receipt { Receipt }
import ../store
import ./candidates { Candidates }
import ./show
import ./slip { Slip }
import ./verdict { VerdictForm }

pub view Queue() {
  if desk.current is some(current) and desk.reading is some(reading) {
    <div class="queue">
      <section class="tray" aria-label="The queue">
        <h2 class="eyebrow">"Awaiting a verdict"</h2>
        <p id="uncounted">"{show.sum(store.totals.waiting)}, not counted yet"</p>
        <ul>
          for it in desk.waiting { <Row waiting={it} is_current={it.id == current.id}/> }
        </ul>
      </section>
      <Desk key={current.id} receipt={current.receipt} reading={reading}/>
    </div>
  } else {
    <AllClear/>
  }
}

view Row(waiting: Waiting, is_current: Bool) {
  live suggestion = desk.read_receipt(waiting.receipt).suggestion
  live stamp = Draft.of(@suggestion.verdict).stamp(waiting.receipt)

  <li>
    <button
      class="plain"
      aria-current={if is_current { "true" }}
      on.click={desk.choose(waiting.id)}
    >
      <span class="payer">{waiting.receipt.payer.text}</span>
      <b>{show.sum(waiting.receipt.amount)}</b>
      <small class="guess" data-stamp={@stamp.name}>"{@stamp.label}?"</small>
      <small>{show.date(waiting.receipt.date)}</small>
    </button>
  </li>
}

view Desk(receipt: Receipt, reading: desk.Reading) {
  <div class="desk">
    <Slip receipt={receipt} stamp={desk.draft.stamp(receipt)}/>
    <Candidates receipt={receipt} reading={reading}/>
    <VerdictForm receipt={receipt} reason={reading.suggestion.reason}/>
  </div>
}

view AllClear() {
  <div id="on-desk" class="empty" tabindex="-1">
    <Icon name={icons.check_check}/>
    <h2>"Every receipt has a verdict"</h2>
    <p>"The total above counts each gift once."</p>
  </div>
}
