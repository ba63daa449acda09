// A pledge's installments, side by side, each filled as far as it's paid.
import widgets/list_keys
import ../rules/money { Money }
import ../rules/pledge { Installment, Pledge }
import ../store
import ./show

// With more installments than this, there's no room to label each.
const most_labeled = 6

// `arriving` is drawn on top of what's paid, to show where a receipt would go.
pub view Timeline(pledge: Pledge, arriving: Money = 0, has_labels: Bool = true) {
  // Tab stops at the next installment, and the arrows go on to the others' tooltips.
  var moved_to: Size? = none

  live before = pledge.schedule()
  live after =
    Pledge { ..pledge, paid: pledge.paid + min(arriving, pledge.outstanding()) }.schedule()
  live tab_stop =
    min(@moved_to else @before.find_where(it => it.unpaid > 0) else 0, @before.size - 1)

  fn press(key: KeyEvent) {
    move = list_keys.move_for(key.key, :row) else return
    @moved_to = list_keys.item_after(move, @tab_stop, @before.size, :stop, _ => true)
    key.prevent_default()
  }

  <ol
    class="timeline"
    class.crowded={@before.size > 24}
    aria-label="Installments"
    on.keydown={press(event)}
  >
    for index, it in @before {
      is_late = it.due < store.today and @after[index].unpaid > 0
      <li class.late={is_late} class.canceled={it.paid + it.unpaid == 0}>
        <span
          class="cell"
          role="img"
          tabindex={if index == @tab_stop { 0 } else { -1 }}
          autofocus={@moved_to == index}
          on.focus={@moved_to = index}
          aria-label={describe(it)}
          data-tip={describe(it)}
        >
          <span class="paid" style.width="{show.percent(it.paid, it.amount)}%"></span>
          <span
            class="arriving"
            style.width="{show.percent(@after[index].paid - it.paid, it.amount)}%"
          ></span>
        </span>
        if has_labels and @before.size <= most_labeled {
          <small aria-hidden="true">{show.date(it.due)}</small>
        }
      </li>
    }
  </ol>
}

fn describe(it: Installment) -> Text {
  status = if it.paid == it.amount {
    "paid"
  } else if it.unpaid == 0 {
    "{show.sum(it.amount - it.paid)} written off"
  } else {
    "{show.sum(it.unpaid)} to come"
  }

  "{show.sum(it.amount)} due {show.date(it.due)}: {status}"
}
