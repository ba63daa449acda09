// What the officer sees of a whole appeal, and does with it, without a page.
import ./book { Appeal, Book }
import ./candidates { Candidate }
import ./helpers { day }
import ./pledge { Terms }
import ./receipt { Entry, PledgeId, Receipt, Verdict }
import ./reminders
import ./suggestion { Reading, Suggestion }
import ./thanks
import ./ties { MainNames, Tie }

// The promises are numbered from 1.
pub fn appeal_of(promises: [Terms], known_ties: [Tie] = []) -> Book {
  var made = Book { ..Book(Appeal { title: "Roof" }), ties: known_ties }
  for promise in promises { made.ledger.add_pledge(promise) }
  made
}

// What the desk makes of a receipt, whether or not it's in the book yet.
pub fn reading(kept: Book, entry: Entry) -> Reading {
  suggestion.read(entry, candidates.open_pledges(kept.ledger, kept.ties), kept.ledger, kept.ties)
}

pub fn shown(kept: Book, arrived: Receipt) -> List<Candidate> {
  reading(kept, Entry { receipt: arrived }).candidates
}

pub fn suggested(kept: Book, arrived: Receipt) -> Suggestion {
  reading(kept, Entry { receipt: arrived }).suggestion
}

pub fn confirm_as_suggested(edit kept: Book, arrived: Receipt) {
  verdict = suggested(kept, arrived).verdict
  to_thank = thanks.usual_names(arrived, verdict, kept.ledger, kept.ties)
  kept.ledger.decide(kept.ledger.add_receipt(arrived), Verdict { ..verdict, to_thank })
}

// The promises whose reminders are held, once all are overdue.
pub fn held(kept: Book) -> List<Int> {
  reminders.lists(kept.ledger, kept.ties, day("2040-01-01")).on_hold.map(it => Int(it.id)).sorted()
}

pub fn held_by(take kept: Book, arrived: Receipt) -> List<Int> {
  kept.ledger.add_receipt(arrived)
  held(kept)
}

pub fn to_thank(kept: Book) -> List<thanks.Person> {
  thanks.people(kept.ledger, MainNames.of(kept.ties), false)
}
