// The verdict that the page proposes for a receipt. The officer has the last word, and the ledger
// checks whatever they choose, so a poor guess here can't break the totals.
import ./balances { sum_of, sum_toward }
import ./candidates { Candidate, OpenPledges, have_room_for, owed_on }
import ./clues { Reckoning }
import ./ledger { Ledger }
import ./matching { Employee }
import ./money { Amount, Money }
import ./names { Name }
import ./payouts
import ./receipt { Entry, Match, Payment, PledgeId, Receipt, ReceiptId, Verdict }
import ./ties { Tie }

pub table Confidence | label: Str {
  clear              | "Clear"
  likely             | "Likely"
  unsure             | "Unsure"
}

pub table Reason | confidence: Confidence | sentence: Str {
  fits_pledge    | :clear                 | "The payer and the amount both fit this promise."
  fits_several   | :unsure                | "The amount fits more than one of their promises. Check which is meant."
  which_donor    | :unsure                | "The payer’s name fits more than one donor. Check which is meant."
  adds_up        | :clear                 | "The amount is exactly these parts added together."
  matches_gift   | :clear                 | "An employer has sent exactly what its employee gave."
  promised_match | :likely                | "The memo calls this a match, and that match was promised."
  which_match    | :unsure                | "The memo fits more than one promised match. Check which is meant."
  reported_kept  | :likely                | "The report calls this a match, and the employer had promised it."
  reported_new   | :likely                | "The report calls this a match, and the employer has no promise open for it."
  which_reported | :unsure                | "The employer has more than one promise that this match fits. Check which is meant."
  which_employer | :unsure                | "This match was promised under another name. Check whether it’s the same employer."
  kin_match      | :unsure                | "The employer still owes a match for someone with this surname, or who’s tied to them. Check whether this is it."
  whose_match    | :unsure                | "The memo doesn’t name the employee whom this match was promised for. Check whose it is."
  probable_match | :likely                | "This looks like an employer’s match, though no gift has this amount."
  memo_fits      | :likely                | "The memo points to this donor, and the amount fits their promise."
  paid_ahead     | :likely                | "The amount fits, though some of it wasn’t due yet."
  part_payment   | :likely                | "They have a promise open, though it doesn’t expect this amount."
  with_extra     | :likely                | "There’s more here than they owe now, so the rest is a new gift."
  says_extra     | :unsure                | "The memo says “extra”, but they still owe. Check that the rest is meant as a new gift."
  surname_fits   | :unsure                | "Only a surname and the amount point to this promise. Do you know them?"
  weak_clues     | :unsure                | "The clues are too thin to link it. Look them over before you call it new."
  itemize_it     | :unsure                | "This payer has passed on other people’s money before. Itemize this receipt with its report."
  no_clues       | :clear                 | "No open promise has this payer, a relative of theirs or this amount."
}

pub data Suggestion { verdict: Verdict, reason: Reason }

// All that the page makes of a receipt. `candidates` and `employees` have the likeliest first.
pub data Reading { candidates: List<Candidate>, employees: List<Employee>, suggestion: Suggestion }

// The page and the tests both come in here. `open` has the ledger's open pledges, which are worked
// out once for the whole queue.
pub fn read(entry: Entry, open: OpenPledges, ledger: Ledger, known_ties: [Tie]) -> Reading {
  found = candidates.find(entry, open)
  employees = matching.employees(entry.receipt, ledger, known_ties)
  might_be_payout = payouts.might_be_next(entry, open.go_betweens)
  Reading {
    candidates: found,
    employees,
    suggestion: suggest(entry.receipt, found, employees, might_be_payout),
  }
}

fn suggest(
  receipt: Receipt,
  candidates: [Candidate],
  employees: [Employee],
  might_be_payout: Bool,
) -> Suggestion {
  claim if have_room_for(candidates, receipt) {
    is_within(result.verdict, receipt.amount, candidates)
  }

  best = best_guess(receipt, candidates, employees)
  if might_be_payout { return Suggestion { ..best, reason: :itemize_it } }
  if fits_two_donors(candidates) { return Suggestion { ..best, reason: :which_donor } }
  if best.reason.confidence == :unsure { return best }
  Suggestion {
    ..best,
    reason: stray_match(receipt, best.verdict, candidates, employees) else best.reason,
  }
}

// The doubt that a match has gone astray. The page can't know whether Bob is Robert, or whose gift
// a couple's was.
fn stray_match(
  receipt: Receipt,
  verdict: Verdict,
  candidates: [Candidate],
  employees: [Employee],
) -> Reason? {
  newly_matched = employees.filter(it => verdict.matches.any(part => part.employee == it.name))
  for it in candidates {
    if it.open.pledge.terms.matching is none { continue }
    if verdict.toward(it.open.id) > 0
        and matching.says_match_for(receipt)
        and not it.is_named_match() {
      return :whose_match
    }

    if (it.is_known_payer() or it.is_itself_named_in_memo())
        and it.is_owing_after(verdict)
        and newly_matched.any(employee => it.is_match_for_kin_of(employee.known_as)) {
      return :kin_match
    }
  }

  none
}

// Whether the payer may be either of two people, as "John Roy" may be the father or the son.
fn fits_two_donors(candidates: [Candidate]) -> Bool {
  fitting = candidates.filter(it => it.has_payers_name())
  donors = names.without_repeats(fitting.map(it => it.open.pledge.terms.donor))
  donors.any(donor => donors.any(other => donor.is_namesake_of(other)))
}

fn best_guess(receipt: Receipt, candidates: [Candidate], employees: [Employee]) -> Suggestion {
  claim if have_room_for(candidates, receipt) {
    is_within(result.verdict, receipt.amount, candidates)
  }

  if receipt.memo.employee is some(reported) {
    return reported_match(receipt, candidates, employees.first()?.name else reported)
  }

  // What's deducted from pay is the employee's own money.
  is_payroll = memo_has(receipt, ["payroll", "deduction", "deductions", "salary"])
  has_names = employees.any(it => it.is_in_memo)
  matched = employees.filter(it => not is_payroll and (it.is_in_memo or not has_names))
  theirs =
    candidates.filter(it => is_theirs(it, receipt, is_payroll) and not is_for_another(it, matched))

  expected = exact(receipt, theirs, matched)
  if promised_match(receipt, candidates) is some(promised) {
    // An employer's own check may be exactly its match and something else that's expected of it.
    if not (expected is some(it) and pays_as_much(it.verdict, promised.verdict)) { return promised }
  }

  expected else inexact(receipt, theirs, matched) else hunch(receipt, candidates)
}

// The ledger accepts the suggestion for any waiting receipt in any appeal.
pub proof fn is_always_accepted(
  ledger: Ledger,
  known_ties: [Tie],
  id: ReceiptId,
  employees: [Employee],
  might_be_payout: Bool,
) {
  require ledger.entries.has(id) and ledger.entries[id].verdict is none

  spec receipt = ledger.entries[id].receipt
  claim if candidates.open_pledges(ledger, known_ties) returns open {
    if candidates.find(ledger.entries[id], open) returns found {
      if suggest(receipt, found, employees, might_be_payout) returns it {
        ledger.objection(id, it.verdict) is none
      }
    }
  }

  prove if candidates.open_pledges(ledger, known_ties) returns open {
    if candidates.find(ledger.entries[id], open) returns found {
      if suggest(receipt, found, employees, might_be_payout) returns it {
        every payment in it.verdict.payments { 0 < sum_toward(it.verdict.payments, payment.pledge) }
      }
    }
  }
}

// The verdict spends no more than `money`, and pays no pledge more than the candidates say it owes.
spec fn is_within(verdict: Verdict, money: Money, shown: [Candidate]) -> Bool {
  sum_of(verdict.payments) + verdict.matches.sum(it => it.amount) <= money
    and every id: PledgeId { sum_toward(verdict.payments, id) <= owed_on(shown, id) }
}

// Pays the promised matches that the memo points to. Naming an employer, or coming from one, rules
// out the promises of the others.
fn promised_match(receipt: Receipt, candidates: [Candidate]) -> Suggestion? {
  claim if result is some(it) { is_within(it.verdict, receipt.amount, candidates) }

  if not candidates.any(it => it.is_likely_match()) { return none }

  var meant =
    candidates.filter(it => it.is_likely_match() or (it.is_named_match() and it.is_known_payer()))
  prefer(edit meant, it => it.is_itself_named_in_memo())
  prefer(edit meant, it => it.is_known_payer())

  verdict = paying_matches(meant, receipt.amount)
  Suggestion { verdict, reason: if meant.size > 1 { :which_match } else { :promised_match } }
}

// A match from a payout's report pays its employer's promises to match that employee, and no
// others.
fn reported_match(receipt: Receipt, candidates: [Candidate], employee: Name) -> Suggestion {
  claim is_within(result.verdict, receipt.amount, candidates)

  // All of it is placed, so none of it is called a gift.
  claim sum_of(result.verdict.payments) + result.verdict.matches.sum(it => it.amount)
    == receipt.amount

  promised = candidates.filter(it => it.is_reported_match())
  theirs = promised.filter(it => it.is_known_payer())
  paid = paying_matches(theirs, receipt.amount)
  verdict = Verdict {
    payments: paid.payments,
    matches: matching_for(employee, receipt.amount - paid.on_pledges()).matches,
  }

  reason: Reason = match theirs {
    [] if promised.any(it => it.is_likely_match()) => :which_employer
    [] => :reported_new
    [only] => if only.has_fitting_amount() { :fits_pledge } else { :reported_kept }
    else => :which_reported
  }

  Suggestion { verdict, reason }
}

fn paying_matches(promised: [Candidate], amount: Amount) -> Verdict {
  claim is_within(result, amount, promised)

  in_turn = promised.sorted_by(it => (not it.has_fitting_amount(), it.next_due(), Int(it.open.id)))
  paying_in_turn(in_turn, amount, it => it.open.pledge.outstanding())
}

fn prefer(edit candidates: List<Candidate>, is_preferred: fn(Candidate) -> Bool) {
  claim every id: PledgeId { owed_on(candidates, id) <= owed_on(old candidates, id) }

  if candidates.any(it => is_preferred(it)) { candidates.retain(it => is_preferred(it)) }
}

fn pays_as_much(verdict: Verdict, other: Verdict) -> Bool {
  verdict.on_pledges() >= other.on_pledges()
    and other.payments.all(it => verdict.toward(it.pledge) > 0)
}

fn memo_has(receipt: Receipt, words: [Str]) -> Bool {
  words.any(word => receipt.memo.words.has(word))
}

// Whether the receipt's money can be taken for this donor's. A memo that names them doesn't show
// that if the gift is a match, or is in their honor.
fn is_theirs(candidate: Candidate, receipt: Receipt, is_payroll: Bool) -> Bool {
  if candidate.is_known_payer() { return true }
  if candidate.is_from_employer() { return is_payroll }
  is_tribute = memo_has(receipt, ["memory", "memoriam", "honor", "honour"])
  candidate.is_named_in_memo() and not is_tribute and not matching.says_match(receipt)
}

// Whether this is the promise of a match for one employee, when the memo names others.
fn is_for_another(candidate: Candidate, matched: [Employee]) -> Bool {
  promised_for = candidate.open.pledge.terms.matching else return false
  matched.any(it => it.is_in_memo)
    and not matched.any(it => promised_for.is_like_one_of(it.known_as))
}

// Looks for one expected amount, or several together, that the receipt is equal to.
fn exact(receipt: Receipt, theirs: [Candidate], matched: [Employee]) -> Suggestion? {
  claim if result is some(it) and have_room_for(theirs, receipt) {
    is_within(it.verdict, receipt.amount, theirs)
  }

  fitting = theirs.filter(it => it.has_fitting_amount())
  if fitting.first() is some(best) {
    is_close = fitting.size > 1 and fitting[1].score() == best.score()
    reason: Reason = if is_close {
      :fits_several
    } else if best.is_known_payer() {
      :fits_pledge
    } else {
      :memo_fits
    }

    return Suggestion { verdict: paying(best, receipt.amount), reason }
  }

  if paying_what_was_due(receipt, theirs) is some(verdict) {
    return Suggestion { verdict, reason: :adds_up }
  }

  if matched.first_where(it => it.unmatched == receipt.amount) is some(employee) {
    return Suggestion {
      verdict: matching_for(employee.name, receipt.amount),
      reason: :matches_gift,
    }
  }

  together = Verdict {
    payments: next_installments(theirs),
    matches: matched.flat_map(it => matching_for(it.name, it.unmatched).matches),
  }

  if together.on_pledges() + together.matched() != receipt.amount { return none }
  Suggestion { verdict: together, reason: :adds_up }
}

// Gives each of a donor's promises what was due on it, if the receipt is just those together.
fn paying_what_was_due(receipt: Receipt, theirs: [Candidate]) -> Verdict? {
  claim if result is some(it) { is_within(it, receipt.amount, theirs) }

  for way in clues.by_what_was_due {
    for sum in theirs.filter_map(it => it.sum()) {
      parts = theirs.filter(it => sum.parts.has(it.open.id))
      if parts.sum(it => way.on(it.open.pledge, receipt)) == receipt.amount {
        return paying_in_turn(parts, receipt.amount, it => way.on(it.open.pledge, receipt))
      }
    }
  }

  none
}

fn next_installments(theirs: [Candidate]) -> List<Payment> {
  claim every id: PledgeId { sum_toward(result, id) <= owed_on(theirs, id) }

  var payments = List<Payment>()
  for at, it in theirs {
    invariant every id: PledgeId { sum_toward(payments, id) <= owed_on(theirs[..at], id) }

    payments += paying(it, it.open.pledge.next_installment()?.unpaid else 0).payments
  }

  payments
}

// In doubt, money from someone who owes goes to their promises, which can never swell the total.
fn inexact(receipt: Receipt, theirs: [Candidate], matched: [Employee]) -> Suggestion? {
  claim if result is some(it) { is_within(it.verdict, receipt.amount, theirs) }

  if theirs.is_empty() {
    employee = try matched.first()
    if employee.unmatched == 0 and not matching.says_match(receipt) { return none }
    return Suggestion {
      verdict: matching_for(employee.name, receipt.amount),
      reason: :probable_match,
    }
  }

  // Another column isn't the payer's own word, and "plus" or "additional" may mean a payment.
  has_extra = receipt.memo.own_words.has("extra")
  in_turn = theirs.sorted_by(it => not it.fits_if_paid_ahead())
  verdict = paying_in_turn(in_turn, receipt.amount, it => {
    if has_extra {
      Reckoning.due_within_21_days.on(it.open.pledge, receipt)
    } else {
      it.open.pledge.outstanding()
    }
  })

  if verdict.on_pledges() == receipt.amount {
    return Suggestion {
      verdict,
      reason: if in_turn[0].fits_if_paid_ahead() { :paid_ahead } else { :part_payment },
    }
  }

  still_owes = theirs.any(it => it.is_owing_after(verdict))
  Suggestion { verdict, reason: if still_owes { :says_extra } else { :with_extra } }
}

fn hunch(receipt: Receipt, candidates: [Candidate]) -> Suggestion {
  claim if have_room_for(candidates, receipt) {
    is_within(result.verdict, receipt.amount, candidates)
  }

  for it in candidates {
    if it.shares_a_surname() and it.has_fitting_amount() and not it.is_from_employer() {
      return Suggestion { verdict: paying(it, receipt.amount), reason: :surname_fits }
    }
  }

  Suggestion {
    verdict: Verdict {},
    reason: if candidates.all(it => it.is_only_anothers_match()) { :no_clues } else { :weak_clues },
  }
}

fn paying(candidate: Candidate, money: Money) -> Verdict {
  amount = Amount.of(money) else return Verdict {}
  Verdict { payments: [Payment { pledge: candidate.open.id, amount }] }
}

fn paying_in_turn(candidates: [Candidate], money: Money, owed: fn(Candidate) -> Money) -> Verdict {
  spec is_fair = money >= 0
    and every it in candidates { 0 <= owed(it) <= it.open.pledge.outstanding() }
  claim if is_fair { is_within(result, money, candidates) }

  var verdict = Verdict {}, left = money
  for at, it in candidates {
    invariant if is_fair {
      left >= 0 and is_within(verdict, money - left, candidates[..at])
    }

    part = min(left, owed(it))
    verdict.payments += paying(it, part).payments
    left -= part
  }

  verdict
}

fn matching_for(employee: Name, money: Money) -> Verdict {
  amount = Amount.of(money) else return Verdict {}
  Verdict { matches: [Match { employee, amount }] }
}
