// However a bank spaces a name, the page has to make the same of it.
import ./book { Book }
import ./clues { Clue }
import ./helpers { book_of, check_from, name, terms, tie, to_match }
import ./money { Amount }
import ./officer { is_held }
import ./receipt { PledgeId, Receipt, Verdict }
import ./reminders
import ./suggestion { Suggestion }
import ./thanks
import ./ties
import ./words { words_in }

fn example() -> Book {
  var made = book_of([])
  for donor in ["John O'Neil", "Mia De Luca", "J.P.K. Ltd", "Troop 7", "The Giving Fund"] {
    made.ledger.add_pledge(terms(donor, 1000, installments: 4))
  }

  made.ledger.add_pledge(to_match("Acme", 90, "Ray Van Dyke"))
  made.ledger.decide(made.ledger.add_receipt(check_from("Eva St Clair", 250)), Verdict {})
  made.ties = [
    tie("Sue MacLean", :spouse, "John O'Neil"),
    tie("Bluebird Foundation", :foundation, "Mia De Luca"),
    tie("Heron Works", :employer, "Eva St Clair"),
    tie("HWX Benefits", :other_name, "Heron Works"),
    tie("Gus Pike", :spouse, "Eva St Clair"),
  ]

  made
}

// Each is spaced as the book has it. A comma parts words that aren't neighbors there.
const written_names: List<Text> = [
  "john oneil",
  "j, oneil",
  "oneil, john",
  "oneil",
  "mia de luca",
  "m, de luca",
  "j p k ltd",
  "troop 7",
  "ray van dyke",
  "eva st clair",
  "sue maclean",
  "bluebird foundation",
  "heron works",
  "hwx benefits",
  "acme",
]

// A payer and a memo, with a star for the name.
const places: List<(Text, Text)> = [
  ("*", ""),
  ("Mr *", ""),
  ("*'s Bakery", ""),
  ("*", "Match for Ray Van Dyke"),
  ("Harbor", "*"),
  ("Harbor", "pledge from * 5521"),
  ("Harbor", "*'s pledge"),
  ("Harbor", "Match for *"),
  ("Harbor", "In honor of *"),
  ("Heron Works", "*"),
]

// Takes the spaces out, and puts one after each letter whose bit is set.
fn respaced(written: Str, gaps: u32) -> Text {
  var text = ""
  for at, letter in written.replace(" ", "").bytes {
    text.add(if (gaps >> at) & 1 == 1 { "{Char(letter)} " } else { "{Char(letter)}" })
  }

  text.trim()
}

data Outcome {
  shown: List<(PledgeId, List<Clue>)>,
  suggested: Suggestion,
  to_remind: List<PledgeId>,
  thanked: List<(Text, thanks.Role)>,
}

fn outcome(take kept: Book, arrived: Receipt) -> Outcome {
  id = kept.ledger.add_receipt(arrived)
  reading = officer.reading(kept, kept.ledger.entries[id])
  suggested = reading.suggestion
  lists = reminders.lists(kept.ledger, kept.ties, helpers.day("2030-01-01"))
  to_thank = thanks.usual_names(arrived, suggested.verdict, kept.ledger, kept.ties)
  kept.ledger.decide(id, Verdict { ..suggested.verdict, to_thank })
  thanked = thanks.people(kept.ledger, ties.MainNames.of(kept.ties), false)
    .map(it => { (it.name.key.replace(" ", ""), it.gifts[0].role) })

  Outcome {
    shown: reading.candidates.map(it => (it.open.id, it.clues)),
    suggested,
    to_remind: lists.overdue.to_remind.map(it => it.id),
    thanked: thanked.sorted_by(it => it.0),
  }
}

test "a name gives the same clues, suggestion, holds and thanks however it's spaced" (
  gaps: u32,
  which: u8,
  is_installment: Bool,
) {
  plain = written_names[which % written_names.size]
  amount: Amount = if is_installment { 250 } else { 400 }
  for (payer, memo) in places {
    [expected, found] = [plain, respaced(plain, gaps)].map(it => {
      outcome(example(), check_from(payer.replace("*", it), amount, memo: memo.replace("*", it)))
    }) else panic("there are two")

    expect Outcome { ..found, thanked: [] } == Outcome { ..expected, thanked: [] }

    // The thanks go by a payer's name as it's written, and "troop7s" is no spacing of "troop 7".
    if not payer.contains("'s") { expect found.thanked == expected.thanked }
  }
}

// With so few letters, a name's words overlap and repeat in every way.
type Letters = List<Bool> where 2 <= it.size <= 8

test "any name holds its donor's reminder, in any spacing, as a payer or in a memo" (
  letters: Letters,
  own_gaps: u8,
  gaps: u8,
) {
  whole = letters.map(it => if it { "a" } else { "b" }).join("")
  (donor, written) = (respaced(whole, own_gaps), respaced(whole, gaps))
  expect is_held("{donor} Ltd", written) and is_held(donor, "{written} Holdings")
  expect is_held(donor, "Harbor", memo: "from {written} with thanks")
}

test "a name that has only common words is found in any spacing" (gaps: u32) {
  expect is_held("The Giving Fund", "Harbor", memo: "from {respaced("the giving fund", gaps)} 1")
}

test "words that only nearly make a name, or that aren't neighbors, are no clue" {
  (donor, written) = each(
    ("John O'Neil", "J O NEILL"),
    ("John O'Neil", "J O NIEL"),
    ("John O'Neil", "O J NEIL"),
    ("John O'Neil", "NEIL O"),
    ("John O'Neil", "NEIL'S PLAN O"),
    ("Mia De Luca", "M DELUKA"),
    ("Mia De Luca", "M DELUCAS"),
    ("Mia De Luca", "MIALUCA"),
    ("J.P.K. Ltd", "JPX LTD"),
  )

  expect not is_held(donor, written) and not is_held(donor, "Harbor", memo: written)
}

// The name in the book, and the whole of it as someone else might write it.
const whole_names: List<(Text, Text)> = [
  ("Ann Lee", "annlee"),
  ("Dr. Ann M. Lee Jr", "ANNLEE"),
  ("Ann M. Lee", "AnnMLee"),
  ("Lee, Ann", "annlee"),
  ("Mia De Luca", "delucamia"),
  ("José O'Neil", "joseoneil"),
  ("The Bank of Oak, Inc.", "bankofoak"),
  ("The Giving Fund", "thegivingfund"),
  ("Li", "li"),
]

const run_ons: List<Text> = ["", "pledge", "2027", "先生", "的捐款", "x", "'s", " ", "_ref", "ï"]

test "a whole name holds its donor and links nothing, whatever runs on before or after it" (
  which: u8,
  gaps: u32,
  before: u8,
  after: u8,
  amount_fits: Bool,
) {
  (known, whole) = whole_names[which % whole_names.size]
  written =
    "q{run_ons[before % run_ons.size]}{respaced(whole, gaps)}{run_ons[after % run_ons.size]}q"
  amount: Amount = if amount_fits { 1000 } else { 300 }
  promises = [terms("Gus Pike", 1000), terms("Cy Wu", 70)]
  for kept in [
    book_of([terms(known, 1000), promises[1]]),
    book_of(promises, [tie(known, :other_name, "Gus Pike")]),
    book_of(promises, [tie(known, :spouse, "Gus Pike")]),
  ] {
    for arrived in [check_from(written, amount), check_from("Harbor", amount, memo: written)] {
      expect officer.held_by(kept, arrived) == [1]

      // A word of the name that stands alone, even respaced or misspelled, is a clue that may link.
      if words_in(known).any(word => words_in(written).has(word)) { continue }
      if name(known).respaced_in(words_in(written)).size > 0 { continue }
      if name(written).likeness(name(known)) != :unlike { continue }
      it = officer.suggested(kept, arrived)
      expect it.verdict == Verdict {} and it.reason.confidence == :unsure
    }
  }
}

test "an item whose name runs on still holds its donor once the payout is put back together" {
  var kept = book_of([terms("李明", 1000), terms("Cy Wu", 70)])
  id = kept.ledger.add_receipt(check_from("Harbor", 5))
  kept.ledger.itemize(id, [check_from("李明先生", 5)], 0)
  kept.ledger.put_back(id)
  expect officer.held(kept) == [1]
}
