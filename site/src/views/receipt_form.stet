// Puts a receipt in the queue, or corrects one that's waiting there.
import time { Date }
import ../desk
import ../rules/ledger { Refusal }
import ../rules/money
import ../rules/names { Name }
import ../rules/queue { Waiting }
import ../rules/receipt { Memo, Receipt }
import ../store
import ./fields { AmountField, FormDialog, NameField }

pub view ReceiptForm(original: Waiting?, on.close) {
  var payer: Text = original?.entry.receipt.payer.text else ""
  var amount = original.map(it => money.as_typed(it.entry.receipt.amount)) else ""
  var date: Date? = original?.entry.receipt.date else store.today
  var memo: Text = original?.entry.receipt.memo.text else ""
  var employee: Text = original?.entry.receipt.memo.employee?.text else ""
  var problem = ""

  live is_item = original?.entry.is_item() == true
  live is_match = original?.entry.receipt.memo.employee is not none

  fn submit() {
    matched = Name.of(@employee)
    if @is_match and matched is none { return complain("Say whose gift it matches.") }

    receipt = Receipt {
      payer: Name.of(@payer) else return complain("Say who paid, or write “Anonymous”."),
      amount: money.read_amount(@amount) else return complain(fields.amount_advice),
      date: fields.valid_day(@date) else return complain(fields.date_advice),
      memo: Memo.of(@memo, cells: original?.entry.receipt.memo.cells else [], employee: matched),
    }

    is_saved = if original is some(was) { revise(was, receipt) } else { add(receipt) }
    if is_saved { on.close() }
  }

  fn complain(text: Str) { @problem = text }

  <FormDialog
    title={if original is none { "New receipt" } else { "Edit receipt" }}
    accept="Save"
    problem={@problem}
    on.submit={submit()}
    on.close={on.close()}
  >
    <NameField
      label="Payer"
      text={edit @payer}
      hint="Write it as it’s on the check or the statement."
    />
    if @is_match { <NameField label="Match for" text={edit @employee}/> }
    <div class="pair">
      <AmountField label="Amount" text={edit @amount} is_fixed={@is_item}/>
      <label>"Received on" <input type="date" value={edit @date}/></label>
    </div>
    if @is_item {
      <small class="muted">"An item’s amount can’t change, since its payout has to balance."</small>
    }
    <label>"Memo" <input autocomplete="off" value={edit @memo}/></label>
  </FormDialog>
}

fn add(receipt: Receipt) -> Bool {
  is_saved = store.change("{receipt.payer.text} is in the queue", book => {
    book.ledger.add_receipt(receipt)
  })

  if is_saved and store.ledger.entries.keys().last() is some(newest) { desk.choose(newest) }
  is_saved
}

fn revise(was: Waiting, receipt: Receipt) -> Bool {
  store.change("Corrected the receipt from {receipt.payer.text}", book => {
    // Another tab may have changed it while the form was open.
    if book.ledger.entries.get(was.id)?.receipt != was.entry.receipt { fail Refusal.gone }
    book.ledger.revise_receipt(was.id, receipt)
  })
}
