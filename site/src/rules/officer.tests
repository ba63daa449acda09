// What the officer sees of a whole appeal, and does with it, without a page.
import ./book { Book }
import ./candidates { Candidate }
import ./helpers { book_of, check_from, day, terms }
import ./receipt { Entry, Receipt, Verdict }
import ./reminders
import ./suggestion { Reading, Suggestion }
import ./thanks
import ./ties { MainNames, Tie }

// What the desk makes of a receipt, whether or not it's in the book yet.
pub fn reading(kept: Book, entry: Entry) -> Reading {
  suggestion.read(entry, candidates.open_pledges(kept.ledger, kept.ties), kept.ledger, kept.ties)
}

pub fn shown(kept: Book, arrived: Receipt) -> List<Candidate> {
  reading(kept, Entry { receipt: arrived }).candidates
}

pub fn suggested(kept: Book, arrived: Receipt) -> Suggestion {
  reading(kept, Entry { receipt: arrived }).suggestion
}

pub fn confirm_as_suggested(edit kept: Book, arrived: Receipt) {
  verdict = suggested(kept, arrived).verdict
  to_thank = thanks.usual_names(arrived, verdict, kept.ledger, kept.ties)
  kept.ledger.decide(kept.ledger.add_receipt(arrived), Verdict { ..verdict, to_thank })
}

// The promises whose reminders are held, once all are overdue.
pub fn held(kept: Book) -> List<Int> {
  reminders.lists(kept.ledger, kept.ties, day("2040-01-01")).overdue.on_hold
    .map(it => Int(it.id))
    .sorted()
}

pub fn held_by(take kept: Book, arrived: Receipt) -> List<Int> {
  kept.ledger.add_receipt(arrived)
  held(kept)
}

// Whether a small check holds the reminder of a donor who has one promise.
pub fn is_held(donor: Str, payer: Str, memo: Str = "", known_ties: [Tie] = []) -> Bool {
  held_by(book_of([terms(donor, 1000)], known_ties), check_from(payer, 7, memo: memo)) == [1]
}

pub fn to_thank(kept: Book) -> List<thanks.Person> {
  thanks.people(kept.ledger, MainNames.of(kept.ties), false)
}
