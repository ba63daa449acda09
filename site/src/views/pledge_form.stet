// Records a new pledge, or corrects one.
import time { Date }
import ../rules/ledger { Refusal }
import ../rules/money
import ../rules/names { Name }
import ../rules/pledge { Cadence, InstallmentCount, Terms }
import ../rules/receipt { PledgeId }
import ../store
import ./fields { AmountField, FormDialog, NameField }
import ./wording

pub data Original { id: PledgeId, terms: Terms }

pub view PledgeForm(original: Original?, on.close) {
  var donor: Text = original?.terms.donor.text else ""
  var amount = original.map(it => money.as_typed(it.terms.amount)) else ""
  var first_due: Date? = original?.terms.first_due else store.today
  var installments: Int? = original?.terms.installments else 1
  var cadence: Cadence = original?.terms.cadence else :monthly
  var matching: Text = original?.terms.matching?.text else ""
  var problem = ""

  fn submit() {
    terms = Terms {
      donor: Name.of(@donor) else return complain("Say who made the promise."),
      amount: money.read_amount(@amount) else return complain(fields.amount_advice),
      first_due: fields.valid_day(@first_due) else return complain(fields.date_advice),
      installments: InstallmentCount.of(@installments else 0)
        else return complain("Enter from 1 to 120 installments."),
      cadence: @cadence,
      matching: Name.of(@matching),
    }

    if save(original, terms) { on.close() }
  }

  fn complain(text: Str) { @problem = text }

  <FormDialog
    title={if original is none { "New pledge" } else { "Edit pledge" }}
    accept="Save"
    problem={@problem}
    on.submit={submit()}
    on.close={on.close()}
  >
    <NameField label="Donor" text={edit @donor}/>
    if Name.of(@donor) is some(name) and would_owe_more(name, @amount, original) {
      <EarlierGifts donor={name}/>
    }
    <div class="pair">
      <AmountField label="Total promised" text={edit @amount}/>
      <label>"First due" <input type="date" value={edit @first_due}/></label>
    </div>
    <div class="pair">
      <label>"Installments" <input inputmode="numeric" value={edit @installments}/></label>
      <label>
        "How often"
        <select value={edit @cadence} disabled={@installments == 1}>
          for choice in Cadence.all { <option value={choice.name}>{choice.label}</option> }
        </select>
      </label>
    </div>
    <NameField
      label="Matches a gift by"
      text={edit @matching}
      hint="Only if the donor is an employer who has promised a match."
    />
  </FormDialog>
}

fn would_owe_more(donor: Name, typed_amount: Str, original: Original?) -> Bool {
  was = original?.terms else return true
  donor.key != was.donor.key or (money.read_amount(typed_amount) else was.amount) > was.amount
}

view EarlierGifts(donor: Name) {
  live given = store.book.new_gifts_from(donor)

  if @given > 0 {
    <p id="earlier-gifts" class="alert warning">{wording.earlier_gifts(@given)}</p>
  }
}

fn save(original: Original?, terms: Terms) -> Bool {
  store.change("Saved {terms.donor.text}’s pledge", book => {
    if original is some(was) {
      // Another tab may have changed it while the form was open.
      if book.ledger.pledges.get(was.id)?.terms != was.terms { fail Refusal.gone }
      book.revise_pledge(was.id, terms)
    } else {
      book.ledger.add_pledge(terms)
    }
  })
}
