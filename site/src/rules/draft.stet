// A verdict while the officer is still working on it, when an amount may be blank or too large.
import ./ledger { Ledger }
import ./money { Amount, Money }
import ./names { Name }
import ./receipt { Match, Payment, PledgeId, Receipt, Verdict }

pub type Purpose = pledge(PledgeId) | match_for(Name)
pub data Part { key purpose: Purpose, typed: Text }

fn Part.of(purpose: Purpose, amount: Money) -> Part {
  Part { purpose, typed: if amount > 0 { money.as_typed(amount) } else { "" } }
}

pub fn Part.amount(self) -> Amount? { money.read_amount(@typed) }

// Whatever the parts leave of the receipt is a new gift.
pub data Draft { parts: List<Part> = [] }

pub type Problem =
  | unreadable_amount
  | over_receipt(by: Money)
  | over_pledge(donor: Name, owed: Money)
  | pledge_gone

pub table Stamp  | label: Str {
  new_gift       | "New gift"
  old_promise    | "Old promise"
  employer_match | "Employer match"
  split          | "Split"
}

pub fn Draft.of(verdict: Verdict) -> Draft {
  payments = verdict.payments.map(it => Part.of(:pledge(it.pledge), it.amount))
  matches = verdict.matches.map(it => Part.of(:match_for(it.employee), it.amount))
  Draft { parts: payments + matches }
}

pub fn Draft.has(self, purpose: Purpose) -> Bool { @parts.any(it => it.purpose == purpose) }

pub fn Draft.left_over(self, receipt: Receipt) -> Money {
  receipt.amount - @parts.sum(it => Money(it.amount() else 0))
}

// Gives a purpose as much of the receipt as it can take, in place of any other parts.
pub fn only(purpose: Purpose, receipt: Receipt, ledger: Ledger) -> Draft {
  var draft = Draft {}
  draft.add(purpose, receipt, ledger)
  draft
}

// Adds a part for whatever is left. If nothing is, the other pledges keep only their next
// installments, and if there's still nothing, the amount is left for the officer to fill in.
pub fn Draft.add(edit self, purpose: Purpose, receipt: Receipt, ledger: Ledger) {
  if @has(purpose) { return }
  if @left_over(receipt) <= 0 { @keep_next_installments(ledger) }

  var amount = @left_over(receipt)
  if purpose is :pledge(id) {
    amount = min(amount, ledger.pledges.get(id)?.outstanding() else 0)
  }

  @parts.push(Part.of(purpose, amount))
}

fn Draft.keep_next_installments(edit self, ledger: Ledger) {
  for edit part in @parts {
    :pledge(id) = part.purpose else continue
    next = ledger.pledges.get(id)?.next_installment() else continue
    part.typed = money.as_typed(min(part.amount() else next.unpaid, next.unpaid))
  }
}

pub fn Draft.set_typed(edit self, purpose: Purpose, typed: Str) {
  if edit @parts.first_where(it => it.purpose == purpose) is some(part) { part.typed = typed }
}

pub fn Draft.remove(edit self, purpose: Purpose) { @parts.retain(it => it.purpose != purpose) }

// The verdict as it stands, without any blank parts, and with nobody to thank yet.
pub fn Draft.verdict(self) -> Verdict {
  var verdict = Verdict {}
  for part in @parts {
    amount = part.amount() else continue
    match part.purpose {
      :pledge(pledge) => verdict.payments.push(Payment { pledge, amount })
      :match_for(employee) => verdict.matches.push(Match { employee, amount })
    }
  }

  verdict
}

pub fn Draft.problem(self, receipt: Receipt, ledger: Ledger) -> Problem? {
  verdict = @verdict()
  for payment in verdict.payments {
    pledge = ledger.pledges.get(payment.pledge) else return :pledge_gone
    if verdict.toward(payment.pledge) > pledge.outstanding() {
      return :over_pledge(pledge.terms.donor, pledge.outstanding())
    }
  }

  if @left_over(receipt) < 0 { return :over_receipt(-@left_over(receipt)) }
  if @parts.any(it => it.amount() is none) { :unreadable_amount } else { none }
}

pub fn Draft.stamp(self, receipt: Receipt) -> Stamp {
  if @parts.is_empty() { return :new_gift }
  if @parts.size > 1 or @left_over(receipt) > 0 { return :split }
  if @parts[0].purpose is :pledge(_) { :old_promise } else { :employer_match }
}
