// The promises that the receipt on the desk might fulfill, each with its evidence.
import icons { Icon }
import ../desk
import ../rules/candidates { Candidate }
import ../rules/clues { Clue }
import ../rules/draft { Purpose }
import ../rules/matching { Employee }
import ../rules/receipt { Receipt }
import ./show
import ./timeline { Timeline }
import ./wording

pub view Candidates(receipt: Receipt, reading: desk.Reading) {
  <section class="candidates" aria-label="What it might be">
    <h2 class="eyebrow">"What it might be"</h2>
    for employee in reading.employees key employee.name.key {
      <MatchCard employee={employee} receipt={receipt}/>
    }
    for candidate in reading.candidates { <PledgeCard candidate={candidate}/> }
    if reading.candidates.is_empty() and reading.employees.is_empty() {
      <p class="nothing">"No open promise looks anything like this receipt."</p>
    }
  </section>
}

view PledgeCard(candidate: Candidate) {
  live pledge = candidate.pledge

  <article
    class="option"
    class.linked={desk.draft.has(:pledge(candidate.id))}
    aria-label="Promise by {@pledge.terms.donor.text}"
  >
    <header>
      <div>
        <h3>{@pledge.terms.donor.text}</h3>
        <p>"{show.sum(@pledge.outstanding())} still owed of {show.terms(@pledge.terms)}"</p>
      </div>
      <span class="badge" class.success={candidate.strength() == :strong}>
        {candidate.strength().label}
      </span>
    </header>
    <Timeline pledge={@pledge} arriving={desk.draft.verdict().toward(candidate.id)}/>
    <ul class="clues">
      for index, clue in candidate.clues key index {
        <li><Icon name={icon_for(clue)}/>{wording.clue(clue)}</li>
      }
    </ul>
    if candidate.is_from_employer() {
      <p class="caution">
        "A match doesn’t pay the employee’s promise. Link this only if it came out of their pay."
      </p>
    }
    <Buttons purpose={:pledge(candidate.id)} what="{@pledge.terms.donor.text}’s promise"/>
  </article>
}

view MatchCard(employee: Employee, receipt: Receipt) {
  <article
    class="option match"
    class.linked={desk.draft.has(:match_for(employee.name))}
    aria-label="Match for {employee.name.text}"
  >
    <header>
      <div>
        <h3>"A match for {employee.name.text}"</h3>
        <p>"New money from the employer, which nobody had promised"</p>
      </div>
    </header>
    <ul class="clues">
      if employee.is_in_memo {
        <li><Icon name={icons.pen_line}/>"The memo names {employee.name.text}"</li>
      }
      <li><Icon name={icons.equal}/>{wording.unmatched(employee, receipt)}</li>
    </ul>
    <Buttons purpose={:match_for(employee.name)} what="a match for {employee.name.text}"/>
  </article>
}

view Buttons(purpose: Purpose, what: Str) {
  <footer>
    if desk.draft.has(purpose) {
      <span class="mark"><Icon name={icons.link}/>"In this verdict"</span>
    } else {
      <button class="small" aria-label="Link to {what}" on.click={desk.link(purpose)}>
        <Icon name={icons.link}/>"Link"
      </button>
      if not desk.draft.parts.is_empty() {
        <button class="small" aria-label="Split with {what}" on.click={desk.split_with(purpose)}>
          <Icon name={icons.split}/>"Split"
        </button>
      }
    }
  </footer>
}

fn icon_for(clue: Clue) -> icons.Drawing {
  match clue {
    :payer_is_tied(_) | :payer_resembles(_) => icons.users
    :payer_is(_) | :payer_is_anonymous => icons.user
    :memo_names(_) | :memo_has_surname => icons.pen_line
    :amount_is(_) => icons.equal
    :on_schedule(_) => icons.calendar
  }
}
