// Each payout, with its items, its fees and how many of them still wait.
import icons { Icon }
import ../desk
import ../rules/payouts { Itemized }
import ../rules/receipt { Entry }
import ../screens
import ../store
import ./show

// More than this wait behind a button, so that a year of payouts doesn't bury the receipts.
const most_shown = 3

pub view Payouts() {
  var shows_all = false

  live all = payouts.list(store.ledger)
  live shown = if @shows_all { @all.size } else { min(@all.size, most_shown) }

  if not @all.is_empty() {
    <section id="payouts" aria-label="Payouts">
      <h3 class="eyebrow">"Payouts, which count as their items"</h3>
      <div class="cards">
        for it in @all[..@shown] { <Card payout={it}/> }
      </div>
      if @shown < @all.size {
        <button class="ghost" on.click={@shows_all = true}>"Show {@all.size - @shown} more"</button>
      }
    </section>
  }
}

view Card(payout: Itemized) {
  live whole = payout.whole

  <article class="sheet">
    <header>
      <div>
        <h3>{@whole.payer.text}</h3>
        <p>
          "{show.date(@whole.date)} · {payout.items.size.with_noun("item", "items")}"
          if not @whole.memo.text.is_empty() { " · {@whole.memo.text}" }
        </p>
      </div>
      <div class="figure">
        <b>{show.sum(@whole.amount)}</b><p>"after {show.sum(payout.fees)} of fees"</p>
      </div>
    </header>
    <ItemList items={payout.items} marks_waiting={true}/>
    <footer>
      if payout.waiting() > 0 {
        <span class="badge warning">"{payout.waiting()} still waiting"</span>
      } else {
        <span class="badge success">"None waiting"</span>
      }
      <button
        class="small"
        aria-label="Put back together {show.receipt(@whole)}, {show.date(@whole.date)}"
        on.click={if desk.put_back(payout.id, @whole) { screens.go_to(:queue) }}
      >
        <Icon name={icons.merge}/>"Put back together"
      </button>
    </footer>
  </article>
}

pub view ItemList(items: [Entry], marks_waiting: Bool) {
  <ul class="items" tabindex="0" aria-label="Items">
    for index, item in items key index {
      <li>
        <span>
          {item.receipt.payer.text}
          if item.receipt.memo.employee is some(it) { " " <small>"matching {it.text}"</small> }
        </span>
        if not marks_waiting {
          <small>{show.date(item.receipt.date)}</small>
        } else if item.is_waiting() {
          <small class="waiting">"Waiting"</small>
        } else {
          <small>"Counted"</small>
        }
        <b>{show.sum(item.receipt.amount)}</b>
      </li>
    }
  </ul>
}
