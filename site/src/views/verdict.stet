// The verdict on the receipt that's on the desk: its parts, and what they'll do to the total.
import icons { Icon }
import ../desk
import ../dialogs
import ../rules/draft { Part, Purpose }
import ../rules/queue { Waiting }
import ../rules/suggestion { Reason }
import ../store
import ./people { RememberTies, ThankField }
import ./show
import ./wording

pub view VerdictForm(waiting: Waiting, reason: Reason) {
  live receipt = waiting.entry.receipt
  live problem = desk.draft.problem(@receipt, store.ledger)
  live left_over = desk.draft.left_over(@receipt)

  <form class="verdict" aria-label="Verdict" on.submit={desk.confirm()}>
    <Advice reason={reason}/>
    <ul class="parts">
      for part in desk.draft.parts { <PartRow part={part}/> }
      <li class="rest" class.zero={@left_over <= 0}>
        <span class="dot"></span>
        <span>"New gift"</span>
        <b id="new-gift">{show.sum(max(@left_over, 0))}</b>
      </li>
    </ul>
    if desk.work is some(work) {
      <RememberTies work={work}/>
      <ThankField work={work}/>
    }
    <p id="effect" class.danger={@problem is not none} role="status">
      if @problem is some(problem) {
        {wording.problem(problem)}
      } else {
        {wording.effect(@receipt, desk.draft.verdict())}
      }
    </p>
    <footer>
      <button type="button" disabled={desk.draft.parts.is_empty()} on.click={desk.call_it_new()}>
        "Call it new"
      </button>
      if not waiting.entry.is_item() {
        <button
          type="button"
          data-tip="Many gifts or a fee in one deposit"
          on.click={dialogs.open(:itemize(waiting))}
        >
          "Itemize"
        </button>
      }
      <button class="primary" disabled={@problem is not none}>
        <Icon name={icons.stamp}/>"Confirm"
      </button>
    </footer>
  </form>
}

view Advice(reason: Reason) {
  <p class="advice">
    if desk.draft == desk.suggested {
      <span
        class="badge"
        class.success={reason.confidence == :clear}
        class.warning={reason.confidence == :unsure}
      >
        {reason.confidence.label}
      </span>
      <span>{reason.sentence}</span>
    } else {
      <span class="badge">"Your call"</span>
      <button type="button" class="link" on.click={desk.start_over()}>
        "Go back to the suggestion"
      </button>
    }
  </p>
}

view PartRow(part: Part) {
  live title = title_of(part.purpose)

  <li class.match={part.purpose is :match_for(_)}>
    <span class="dot"></span>
    <span class="title">{@title}</span>
    <input
      aria-label="Amount for {@title}"
      aria-invalid={part.amount() is none}
      inputmode="decimal"
      autocomplete="off"
      autofocus={part.typed.is_empty()}
      value={part.typed}
      on.input={desk.type_amount(part.purpose, value)}
    />
    <button
      type="button"
      class="ghost icon small"
      aria-label="Unlink {@title}"
      on.click={desk.unlink(part.purpose)}
    >
      <Icon name={icons.x}/>
    </button>
  </li>
}

fn title_of(purpose: Purpose) -> Text {
  match purpose {
    :match_for(employee) => "Match for {employee.text}"
    :pledge(id) => {
      pledge = store.ledger.pledges.get(id) else return "A promise that was removed"
      "{pledge.terms.donor.text}’s {show.sum(pledge.terms.amount)} promise"
    }
  }
}
