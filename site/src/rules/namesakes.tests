// People whose names differ only in a suffix or a middle initial.
import ./clues { Clue }
import ./helpers { book_of, check_from, name, terms, tie }
import ./ledger { Ledger }
import ./matching
import ./money { Amount }
import ./officer
import ./receipt { PledgeId, Verdict }
import ./reminders
import ./suggestion { Confidence }
import ./thanks
import ./ties { Tie }

// The first of each is none at all.
const suffixes: List<Text> = ["", "Jr", "Sr", "II", "III", "IV"]
const initials: List<Text> = ["", "A", "B", "J", "R"]

const layouts: List<Text> = [
  "John ? Roy *",
  "Mr. John ?. Roy, *.",
  "ROY *, JOHN ?",
  "ROY JOHN ? *",
  "J. ? Roy *",
  "ROY J ? *",
]

data John { suffix: u8, initial: u8, layout: u8 }

fn John.marks(self) -> (Text, Text) {
  (suffixes[@suffix % suffixes.size], initials[@initial % initials.size])
}

fn John.written(self) -> Text {
  layouts[@layout % layouts.size].replace("*", @marks().0).replace("?", @marks().1)
}

fn are_two(a: John, b: John) -> Bool {
  pairs = [(a.marks().0, b.marks().0), (a.marks().1, b.marks().1)]
  pairs.any(((one, other)) => one != "" and other != "" and one != other)
}

data Outcome {
  shown: List<(PledgeId, List<Clue>)>,
  verdict: Verdict,
  confidence: Confidence,
  reminded: Int,
  thanked: Int,
}

fn outcome(donors: [Text], payer: Str, amount: Amount, memo: Str = "") -> Outcome {
  var kept = book_of(donors.map(donor => terms(donor, 1000)))
  arrived = check_from(payer, amount, memo: memo)
  id = kept.ledger.add_receipt(arrived)
  reading = officer.reading(kept, kept.ledger.entries[id])
  it = reading.suggestion
  Outcome {
    shown: reading.candidates.map(shown => (shown.open.id, shown.clues)),
    verdict: it.verdict,
    confidence: it.reason.confidence,
    reminded: reminders.lists(kept.ledger, [], helpers.day("2030-01-01")).overdue.to_remind.size,
    thanked: thanks.usual_names(arrived, it.verdict, kept.ledger, []).size,
  }
}

test "two who differ in a suffix or a middle initial are as Mary is to John, and others are one" (
  donor: John,
  payer: John,
) {
  expect name(donor.written()).is_like(name(payer.written())) != are_two(donor, payer)
  for amount in [Amount(400), 1000] {
    found = outcome([donor.written()], payer.written(), amount)
    if are_two(donor, payer) {
      expect found == outcome(["John Roy"], "Mary Roy", amount)
    } else {
      expect found.verdict.on_pledges() == amount and found.confidence != :unsure
      expect found.reminded == 0 and found.thanked == 1
    }
  }
}

test "a payer who may be either of two donors is marked Unsure, whatever the amount" (
  first: John,
  second: John,
  payer: John,
) {
  if not are_two(first, second) { return }

  fitting = [first, second].count(it => not are_two(it, payer))
  for amount in [Amount(400), 1000, 1500, 2000] {
    found = outcome([first.written(), second.written()], payer.written(), amount)
    expect found.shown.size == 2 and found.reminded == 0
    expect (found.confidence == :unsure) == (fitting != 1)
    expect fitting != 1 or found.verdict.payments.size == 1
  }
}

test "a letter that isn't a middle initial, or a title that isn't a suffix, tells nobody apart" {
  (a, b) = each(
    ("DE LUCA M", "Mia A. De Luca"),
    ("J. Robert Smith", "Robert A. Smith"),
    ("Smith, J. Robert", "Robert A. Smith"),
    ("J. & M. Smith", "John A. Smith"),
    ("John and M. Smith", "John A. Smith"),
    ("John A. & Mary B. Smith", "Mary B. Smith"),
    ("John A. B. Smith", "John A. Smith"),
    ("John Adam Smith", "John B. Smith"),
    ("Sr. Mary Roy", "Mary Roy Jr"),
  )

  expect name(a).is_like(name(b))
}

test "they're told apart in the possessive, in another spacing, and beside other words" {
  (payer, donor) = each(
    ("John Roy Jr's Bakery", "John Roy Sr"),
    ("JOHNROY JR'S BAKERY", "John Roy Sr"),
    ("John B. & Alice Smith", "John A. Smith"),
    ("JOHN B SMITH ACH", "John A. Smith"),
    ("Mr. and Mrs. John Roy Jr", "John Roy Sr"),
    ("John Roy Jr", "J. R. Roy Sr"),
    ("JOHNROY JR", "John Roy Sr"),
    ("JOHN B O NEIL", "John A. O'Neil"),
  )

  expect outcome([donor], payer, 400) == outcome(["John Roy"], "Mary Roy", 400)
}

test "a memo doesn't tell them apart" {
  (donor, memo) = each(("John Roy Sr", "John Roy Jr"), ("John A. Smith", "John B. Smith"))
  expect outcome([donor], "Harbor", 400, memo: memo).verdict.on_pledges() == 400
}

test "a memo reads past II, III and IV as it does Jr" (donor: John, named: John) {
  if donor.marks().0 == "" { return }

  junior = John { ..donor, suffix: 1 }
  for memo in [named.written(), "Mrs Roy's pledge", "JOHNROY", "Phase II III IV", "John"] {
    (found, expected) = (
      outcome([donor.written()], "Harbor", 400, memo: memo),
      outcome([junior.written()], "Harbor", 400, memo: memo),
    )

    expect found.verdict == expected.verdict and found.confidence == expected.confidence
    expect found.reminded == expected.reminded
  }
}

test "a name that only begins with such a word still needs it" {
  expect outcome(["IV Partners"], "Harbor", 400, memo: "for our partners").verdict == Verdict {}
}

test "an employer's match for its own employee isn't offered for his father" {
  var ledger = Ledger()
  ledger.add_pledge(terms("John Roy Sr", 1000))
  known: List<Tie> = [tie("Acme", :employer, "John Roy Jr")]
  arrived = check_from("Acme", 50, memo: "Match for John Roy Jr")
  expect matching.employees(arrived, ledger, known).map(it => it.name.text) == ["John Roy Jr"]
}
