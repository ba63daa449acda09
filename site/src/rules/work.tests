// Whole appeals, drawn at random, whose receipts are confirmed the way that the desk does it.
import ./book { Book }
import ./helpers { book_of, check_from, name, terms, tie }
import ./money { Amount, Money }
import ./officer
import ./pledge { Terms }
import ./receipt { ReceiptId }
import ./reminders

// Few names and small amounts make the clues run into each other.
const cast: List<Text> = [
  "Ann Lee", "A. Lee", "LEE, AMY J", "Tom Reyes", "Lee's Bakery", "Acme", "Acme Inc.", "The Fund",
  "Anonymous",
]

const remarks: List<Text> = ["", "match", "payroll", "extra", "in honor of", "matched, plus"]

type Who = Int where 0 <= it <= 8
type Remark = Int where 0 <= it <= 5
type Cents = Int where 1 <= it <= 12
type Month = Int where 1 <= it <= 4

data Promise { donor: Who, cents: Cents, month: Month, installments: Month, matching: Who? }
data Arrival { payer: Who, cents: Cents, month: Month, remark: Remark, named: (Who?, Who?) }

type Step = promise(Promise) | relate(Who, Kind, Who) | arrive(Arrival) | write_off(u8) | reopen(u8)
type Steps = List<Step> where it.size <= 30
type Promises = List<Promise> where 2 <= it.size <= 6

fn amount_of(cents: Cents, is_huge: Bool) -> Amount {
  Money.units(if is_huge { cents * 83_333_333_333 } else { cents })
}

fn Promise.terms(self, is_huge: Bool) -> Terms {
  plain =
    terms(cast[@donor], amount_of(@cents, is_huge), "2026-0{@month}-15", @installments, :monthly)
  Terms { ..plain, matching: @matching.map(it => name(cast[it])) }
}

fn Arrival.receipt(self, is_huge: Bool) -> Receipt {
  named = [@named.0, @named.1].filter_map(it => it).map(it => cast[it]).join(" and ")
  check_from(
    cast[@payer],
    amount_of(@cents, is_huge),
    "2026-0{@month}-01",
    "{remarks[@remark]} {named}",
  )
}

fn confirm_suggestion(edit ledger: Ledger, id: ReceiptId, known_ties: [Tie]) {
  arrived = copy ledger.entries[id].receipt
  kept = Book { ..book_of([], known_ties), ledger }
  advice = officer.reading(kept, ledger.entries[id]).suggestion

  // The page shows a suggestion as typed amounts, with a row for each purpose, and reads those
  // back.
  work = Work { receipt: arrived, draft: Draft.of(advice.verdict) }
  expect work.draft.problem(arrived, ledger) is none
  expect Set.of(work.draft.parts.map(it => it.purpose)).size == work.draft.parts.size
  verdict = work.verdict(ledger, known_ties)
  expect Verdict { ..verdict, to_thank: [] } == advice.verdict
  expect verdict.to_thank.all(it => it.text != "Anonymous")

  ledger.decide(id, verdict)
}

test "in any appeal, a suggestion can be confirmed as it stands" (
  promises: Promises,
  steps: Steps,
  is_huge: Bool,
) {
  var ledger = Ledger(), known_ties = List<Tie>()
  for step in promises.map(it => Step.promise(it)) + steps {
    match step {
      :promise(it) => ledger.add_pledge(it.terms(is_huge))
      :relate(payer, kind, donor) => known_ties.push(tie(cast[payer], kind, cast[donor]))
      :arrive(it) => {
        id = ledger.add_receipt(it.receipt(is_huge))
        confirm_suggestion(edit ledger, id, known_ties)
      }
      :write_off(which) => ledger.write_off(ledger.pledges.keys()[which % ledger.pledges.size])
      :reopen(which) => if ledger.entries.size > 0 {
        id = ledger.entries.keys()[which % ledger.entries.size]
        ledger.reopen(id)
        confirm_suggestion(edit ledger, id, known_ties)
      }
    }
  }

  // These lists can panic on a pledge that's gone or has nothing due, which no claim rules out.
  expect thanks.lines(ledger, ties.MainNames.of(known_ties), false)
      .sum(it => Money(it.amount else 0))
    <= ledger.received()
  today = helpers.day("2026-04-01")
  expect reminders.lists(ledger, known_ties, today).overdue.to_remind.all(it => it.date() < today)
}
