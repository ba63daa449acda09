// An invented appeal for the first visit. Its dates are counted from today, so that the same
// installments are always due, and its queue has one of each kind of puzzle.
import time { Date }
import ./rules/book { Appeal, Book }
import ./rules/money { Amount }
import ./rules/names { Name }
import ./rules/pledge { Cadence, InstallmentCount, Terms }
import ./rules/receipt { Memo, Payment, Receipt, Verdict }
import ./rules/thanks
import ./rules/ties { Kind, Tie }

// Receipts older than this many days have been thanked for.
const days_to_thank = 30

type Builder { book: Book, today: Date }

pub fn build(today: Date) -> Book {
  appeal = Appeal { title: "A new roof for Alder Street Library", goal: 120_000 }
  var it = Builder { book: Book { ..Book(appeal), is_sample: true }, today }

  it.tie("The Bluebird Foundation", :foundation, "Eleanor Whitfield")
  it.tie("Dana Lindqvist", :spouse, "Marcus Okafor")
  it.tie("Northwind Labs", :employer, "Priya Raman")
  it.tie("Cascade Mutual", :employer, "Samuel Ito")
  it.tie("Las Palomas Trust", :foundation, "Tomás Herrera")
  it.tie("Las Palomas Trust", :foundation, "Sofia Herrera")
  it.tie("Henry Whitfield", :spouse, "Eleanor Whitfield")

  it.pledge("Eleanor Whitfield", 40_000, 4, :quarterly, paid: 2, next_due_in: -12)
  it.pledge("Marcus Okafor", 6000, 12, :monthly, paid: 4, next_due_in: -10)
  it.pledge("Priya Raman", 2400, 4, :quarterly, paid: 1, next_due_in: -20)
  it.pledge("Tomás Herrera", 3000, 3, :quarterly, paid: 1, next_due_in: -6)
  it.pledge("Sofia Herrera", 1600, 2, :half_yearly, paid: 0, next_due_in: 5)
  it.pledge("Ruth Castellano", 4500, 3, :quarterly, paid: 1, next_due_in: -8)
  it.pledge("Walter Brandt", 5000, 2, :half_yearly, paid: 1, next_due_in: -47)
  it.pledge("Grace Adeyemi", 1200, 12, :monthly, paid: 3, next_due_in: -40)
  it.pledge("Keller Hardware", 10_000, 1, :yearly, paid: 0, next_due_in: 75)
  it.book.ledger.add_pledge(Terms {
    donor: name("Cascade Mutual"),
    amount: 1250,
    first_due: it.day(10),
    matching: name("Samuel Ito"),
  })

  it.settle(it.receipt("Friends of Alder Street", 8200, -64, "Book sale"), [])
  it.settle(it.receipt("Samuel Ito", 1250, -35, ""), [])
  it.settle(it.receipt("Amara Singh", 2500, -15, "For the roof"), [])

  it.enqueue("The Bluebird Foundation", 10_000, -9, "Grant 2291, library roof")
  it.enqueue("Dana Lindqvist", 750, -8, "This month, plus a little extra")
  it.enqueue("Northwind Labs", 600, -6, "Employee match 0417")
  it.enqueue("Las Palomas Trust", 1800, -5, "Roof appeal")
  it.enqueue("June Park", 150, -4, "For the children’s room")
  it.enqueue("Leo Castellano", 1500, -2, "")
  it.enqueue("Cascade Mutual", 1250, -1, "Matching gift for Samuel Ito")
  it.book
}

fn name(text: Str) -> Name { Name.of(text) else panic("the sample has a blank name") }

fn Builder.day(self, days_from_today: Int) -> Date {
  @today.plus_days(days_from_today) else panic("today is in range")
}

fn Builder.tie(edit self, payer: Str, kind: Kind, donor: Str) {
  @book.add_tie(Tie { payer: name(payer), kind, donor: name(donor) })
}

// Adds a pledge, and a receipt for each of its first `paid` installments.
fn Builder.pledge(
  edit self,
  donor: Str,
  amount: Amount,
  installments: InstallmentCount,
  cadence: Cadence,
  paid: Int = 0,
  next_due_in: Int = 0,
) {
  first_due = @day(next_due_in).plus_months(-paid * cadence.months) else panic("today is in range")
  id = @book.ledger.add_pledge(Terms {
    donor: name(donor),
    amount,
    first_due,
    installments,
    cadence,
  })

  for due in @book.ledger.pledges[id].schedule()[..paid] {
    receipt = Receipt { payer: name(donor), amount: due.amount, date: due.due, memo: Memo.of("") }
    @settle(receipt, [Payment { pledge: id, amount: due.amount }])
  }
}

fn Builder.receipt(self, payer: Str, amount: Amount, days_from_today: Int, memo: Str) -> Receipt {
  Receipt { payer: name(payer), amount, date: @day(days_from_today), memo: Memo.of(memo) }
}

fn Builder.enqueue(edit self, payer: Str, amount: Amount, days_from_today: Int, memo: Str) {
  @book.ledger.add_receipt(@receipt(payer, amount, days_from_today, memo))
}

fn Builder.settle(edit self, receipt: Receipt, take payments: List<Payment>) {
  var verdict = Verdict { payments }
  verdict.to_thank = thanks.usual_names(receipt, verdict, @book.ledger, @book.ties)
  id = @book.ledger.add_receipt(receipt)
  {
    @book.ledger.decide(id, verdict)
    if receipt.date < @day(-days_to_thank) {
      for person in verdict.to_thank { @book.ledger.set_thanked(id, person, true) }
    }
  } catch _ {
    panic("the sample breaks the ledger's rules")
  }
}
