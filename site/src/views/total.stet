// The honest total, written as the sum that it is, above a bar that shows its parts.
import ../rules/money { Money }
import ../store
import ./show

pub view Total() {
  live totals = store.totals

  <section class="total" aria-label="The total">
    <div class="headline">
      <h1>{store.appeal.title}</h1>
      <dl class="equation">
        <div class="raised"><dt>"Raised"</dt><dd id="raised">{show.sum(@totals.raised)}</dd></div>
        <div class="equals">
          <dt>"Received"</dt><dd id="received">{show.sum(@totals.received)}</dd>
        </div>
        <div class="plus">
          <dt>"Still promised"</dt><dd id="outstanding">{show.sum(@totals.outstanding)}</dd>
        </div>
      </dl>
    </div>
    if @totals.fees > 0 {
      <dl
        class="fees"
        data-tip="Kept back from payouts. Donors get full credit, so fees reduce nothing."
      >
        <dt>"Fees"</dt><dd id="fees">{show.sum(@totals.fees)}</dd>
      </dl>
    }
    <div class="picture">
      <p class="caption">
        <span id="twice">
          if @totals.on_pledges > 0 {
            "Counting promises again on arrival would claim "
            <s>{show.sum(@totals.if_counted_twice())}</s>
          }
        </span>
        if store.appeal.goal is some(goal) {
          <strong id="goal">
            "{@totals.raised.units * 100 / goal.units}% of {show.sum(goal)}"
          </strong>
        }
      </p>
      <Bar/>
    </div>
  </section>
}

data Band { key name: Literal, label: Text, amount: Money }

view Bar() {
  live totals = store.totals
  live whole = max(@totals.raised, store.appeal.goal else 0)
  live bands = [
    Band { name: "gifts", label: "New gifts", amount: @totals.gifts },
    Band { name: "matches", label: "New matches", amount: @totals.matches },
    Band { name: "kept", label: "Promises kept", amount: @totals.on_pledges },
    Band { name: "promised", label: "Still promised", amount: @totals.outstanding },
  ]

  <div class="bar" aria-hidden="true">
    for band in @bands {
      <span class="band {band.name}" style.width="{show.percent(band.amount, @whole)}%"></span>
    }
  </div>
  <ul class="legend">
    for band in @bands {
      <li>
        <span class="swatch {band.name}"></span>"{band.label} " <b>{show.sum(band.amount)}</b>
      </li>
    }
  </ul>
}
