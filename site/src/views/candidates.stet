// The promises that the receipt on the desk might fulfill, each with its evidence.
import icons { Icon }
import ../desk
import ../rules/candidates { Candidate }
import ../rules/clues { Clue }
import ./show
import ./timeline { Timeline }
import ./wording

pub view Candidates(reading: desk.Reading) {
  <section class="candidates" aria-label="What it might be">
    <h2 class="eyebrow">"What it might be"</h2>
    for candidate in reading.candidates { <PledgeCard candidate={candidate}/> }
    if reading.candidates.is_empty() {
      <p class="nothing">"No open promise looks anything like this receipt."</p>
    }
  </section>
}

view PledgeCard(candidate: Candidate) {
  live pledge = candidate.pledge

  <article class="option" aria-label="Promise by {@pledge.terms.donor.text}">
    <header>
      <div>
        <h3>{@pledge.terms.donor.text}</h3>
        <p>"{show.sum(@pledge.outstanding())} still owed of {show.terms(@pledge.terms)}"</p>
      </div>
      <span class="badge" class.success={candidate.strength() == :strong}>
        {candidate.strength().label}
      </span>
    </header>
    <Timeline pledge={@pledge}/>
    <ul class="clues">
      for index, clue in candidate.clues key index {
        <li><Icon name={icon_for(clue)}/>{wording.clue(clue)}</li>
      }
    </ul>
  </article>
}

fn icon_for(clue: Clue) -> icons.Drawing {
  match clue {
    :payer_is_tied(_) | :payer_resembles(_) => icons.users
    :payer_is(_) | :payer_is_anonymous => icons.user
    :memo_names(_) | :memo_has_surname => icons.pen_line
    :amount_is(_) => icons.equal
    :on_schedule(_) => icons.calendar
  }
}
