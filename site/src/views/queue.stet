// The main screen: the queue, and beside it the receipt whose turn it is.
import ../desk
import ../rules/draft { Draft }
import ../rules/queue { Waiting }
import ../store
import ./candidates { Candidates }
import ./show
import ./slip { Slip }

pub view Queue() {
  if desk.current is some(current) {
    <div class="queue">
      <section class="tray" aria-label="The queue">
        <h2 class="eyebrow">"Awaiting a verdict"</h2>
        <p id="uncounted">"{show.sum(store.totals.waiting)}, not counted yet"</p>
        <ul>
          for it in desk.waiting { <Row waiting={it} is_current={it.id == current.id}/> }
        </ul>
      </section>
      <Desk key={current.id} waiting={current}/>
    </div>
  }
}

view Row(waiting: Waiting, is_current: Bool) {
  live suggestion = desk.read_receipt(waiting.receipt).suggestion
  live stamp = Draft.of(@suggestion.verdict).stamp(waiting.receipt)

  <li>
    <button
      class="plain"
      aria-current={if is_current { "true" }}
      on.click={desk.choose(waiting.id)}
    >
      <span class="payer">{waiting.receipt.payer.text}</span>
      <b>{show.sum(waiting.receipt.amount)}</b>
      <small class="guess" data-stamp={@stamp.name}>"{@stamp.label}?"</small>
      <small>{show.date(waiting.receipt.date)}</small>
    </button>
  </li>
}

view Desk(waiting: Waiting) {
  live reading = desk.read_receipt(waiting.receipt)

  <div class="desk">
    <Slip
      receipt={waiting.receipt}
      stamp={Draft.of(@reading.suggestion.verdict).stamp(waiting.receipt)}
    />
    <Candidates reading={@reading}/>
  </div>
}
