// The promises that the receipt on the desk might fulfill, each with its evidence.
import icons { Icon }
import ../desk
import ../rules/candidates { Candidate }
import ../rules/clues { Clue }
import ../rules/draft { Purpose }
import ../rules/hints { Hint }
import ../rules/matching { Employee }
import ../rules/receipt { Receipt }
import ../rules/suggestion { Reading }
import ./search { SearchForOther }
import ./show
import ./timeline { Timeline }
import ./wording

// More cards than this wait behind a button, unless they're in the verdict or are never hidden.
const most_shown = 3

pub view Candidates(receipt: Receipt, reading: Reading) {
  var shows_all = false

  live employees =
    reading.employees.filter(it => it.unmatched > 0 or desk.suggested.has(:match_for(it.name)))
  live pledges = picked_by_hand(reading.candidates) + reading.candidates
  live shown_employees =
    shortlist(@employees, @shows_all, it => desk.draft.has(:match_for(it.name)))
  live never_hidden = candidates.never_hidden(reading.candidates)
  live shown_pledges = shortlist(
    @pledges,
    @shows_all,
    it => desk.draft.has(:pledge(it.open.id)) or @never_hidden.has(it.open.id),
  )
  live hidden = @employees.size + @pledges.size - @shown_employees.size - @shown_pledges.size

  // A match comes first unless the payer has a promise of their own that fits, or it was promised.
  live matches_first =
    not reading.candidates.any(it => it.strength() == :strong or it.is_likely_match())

  <section class="candidates" aria-label="What it might be">
    <h2 class="eyebrow">"What it might be"</h2>
    if @matches_first {
      <MatchCards employees={@shown_employees} receipt={receipt}/>
    }
    for candidate in @shown_pledges key candidate.open.id { <PledgeCard candidate={candidate}/> }
    if not @matches_first {
      <MatchCards employees={@shown_employees} receipt={receipt}/>
    }
    if @pledges.is_empty() and @employees.is_empty() {
      <p class="nothing">"No open promise looks anything like this receipt."</p>
    }
    if @hidden > 0 {
      <button class="ghost" on.click={@shows_all = true}>"Show {@hidden} more"</button>
    }
    <SearchForOther/>
  </section>
}

fn shortlist<T: Copy + Owned>(items: [T], shows_all: Bool, must_show: fn(T) -> Bool) -> List<T> {
  var shown = List<T>()
  for index, item in items {
    if shows_all or index < most_shown or must_show(item) { shown.push(item) }
  }

  shown
}

// The pledges that are in the verdict though no clue points to them.
fn picked_by_hand(found: [Candidate]) -> List<Candidate> {
  picked = desk.open_pledges.all.filter(
    it => desk.draft.has(:pledge(it.id)) and not found.any(other => other.open.id == it.id)
  )
  picked.map(it => Candidate { open: it, clues: [] })
}

view PledgeCard(candidate: Candidate) {
  live pledge = candidate.open.pledge

  <article
    class="sheet option"
    class.linked={desk.draft.has(:pledge(candidate.open.id))}
    aria-label="Promise by {@pledge.terms.donor.text}"
  >
    <header>
      <div>
        <h3>{@pledge.terms.donor.text}</h3>
        <p>"{show.sum(@pledge.outstanding())} still owed of {show.terms(@pledge.terms)}"</p>
      </div>
      if not candidate.clues.is_empty() {
        <span class="badge" class.success={candidate.strength() == :strong}>
          {candidate.strength().label}
        </span>
      }
    </header>
    <Timeline pledge={@pledge} arriving={desk.draft.verdict().toward(candidate.open.id)}/>
    <ul class="clues">
      for index, clue in candidate.clues key index {
        <li><Icon name={icon_for(clue)}/>{wording.clue(clue)}</li>
      }
    </ul>
    if candidate.is_from_employer() {
      <p class="caution">
        "A match doesn’t pay the employee’s promise. Link this only if it came out of their pay."
      </p>
    }
    <Buttons purpose={:pledge(candidate.open.id)} what="{@pledge.terms.donor.text}’s promise"/>
  </article>
}

view MatchCards(employees: [Employee], receipt: Receipt) {
  for employee in employees key employee.name.key {
    <MatchCard employee={employee} receipt={receipt}/>
  }
}

view MatchCard(employee: Employee, receipt: Receipt) {
  <article
    class="sheet option match"
    class.linked={desk.draft.has(:match_for(employee.name))}
    aria-label="Match for {employee.name.text}"
  >
    <header>
      <div>
        <h3>"A match for {employee.name.text}"</h3>
        <p>"New money from the employer, which nobody had promised"</p>
      </div>
    </header>
    <ul class="clues">
      if receipt.memo.employee is some(reported) {
        <li><Icon name={icons.list_tree}/>"The report calls it a match for {reported.text}"</li>
      } else if employee.is_in_memo {
        <li><Icon name={icons.pen_line}/>"The memo names {employee.name.text}"</li>
      }
      <li><Icon name={icons.equal}/>{wording.unmatched(employee, receipt)}</li>
    </ul>
    <Buttons purpose={:match_for(employee.name)} what="a match for {employee.name.text}"/>
  </article>
}

view Buttons(purpose: Purpose, what: Str) {
  <footer>
    if desk.draft.has(purpose) {
      <span class="mark">"Where this receipt goes"</span>
    } else {
      <button class="small" aria-label="Link to {what}" on.click={desk.link(purpose)}>
        <Icon name={icons.link}/>"Link"
      </button>
      if not desk.draft.parts.is_empty() {
        <button class="small" aria-label="Split with {what}" on.click={desk.split_with(purpose)}>
          <Icon name={icons.split}/>"Split"
        </button>
      }
    }
  </footer>
}

fn icon_for(clue: Clue) -> icons.Drawing {
  match clue {
    :payer_is_tied(_) | :payer_resembles(_) => icons.users
    :payer_is(_) | :payer_is_anonymous => icons.user
    :memo_names(_) | :memo_has_surname | :memo_says_match(_, _) => icons.pen_line
    :report_says_match(_, _) | :matches_their_gift => icons.list_tree
    :amount_is(_) | :amount_is_paid_ahead | :amount_is_sum(_) => icons.equal
    :hint(hint) => icon_for_hint(hint)
    :on_schedule(_) => icons.calendar
  }
}

fn icon_for_hint(hint: Hint) -> icons.Drawing {
  match hint {
    :was_linked | :was_kept_beside => icons.link
    :was_in_items(_) => icons.list_tree
    :has_letters_of(_) | :resembles_other_name(_) => icons.user
    :payer_is_go_between => icons.users
  }
}
