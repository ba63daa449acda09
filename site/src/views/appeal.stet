// The appeal's own details, and notices about the book as a whole.
import ../desk
import ../dialogs
import ../rules/book { Appeal, Book, Currency }
import ../rules/money
import ../screens
import ../store
import ./backup { ReplacementWarning }
import ./fields { AmountField, FormDialog }

pub view Notices() {
  if store.has_save_failed {
    <p class="alert danger" role="alert">
      <span>
        "This browser couldn’t save your last change. "
        <button class="link" on.click={backup.download()}>"Download a backup"</button>
      </span>
    </p>
  }
  if store.is_unreadable {
    <p class="alert danger" role="alert">
      "The appeal that was saved here can’t be read, so this is the sample. Restore a backup if you have one."
    </p>
  } else if store.book.is_sample {
    <p class="welcome">
      "This is a sample appeal. Give each receipt a verdict, and see which ones move the total. "
      <button class="link" on.click={dialogs.open(:new_appeal)}>"Start your own"</button>
    </p>
  }
}

pub view AppealForm(is_new: Bool, on.close) {
  var title: Text = if is_new { "" } else { store.appeal.title }
  var goal = if not is_new and store.appeal.goal is some(amount) {
    money.as_typed(amount)
  } else {
    ""
  }

  var currency: Currency = store.appeal.currency
  var problem = ""

  fn submit() {
    appeal = Appeal { title: @title.trim(), goal: money.read_amount(@goal), currency: @currency }
    if @title.is_blank() {
      @problem = "Give the appeal a name."
    } else if appeal.goal is none and not @goal.is_blank() {
      @problem = fields.amount_advice
    } else {
      is_saved = if is_new { start(appeal) } else { revise(appeal) }
      if is_saved { on.close() }
    }
  }

  <FormDialog
    title={if is_new { "New appeal" } else { "This appeal" }}
    accept={if is_new { "Start" } else { "Save" }}
    problem={@problem}
    on.submit={submit()}
    on.close={on.close()}
  >
    <label>"Name" <input autocomplete="off" value={edit @title}/></label>
    <div class="pair">
      <AmountField label="Goal, if any" text={edit @goal}/>
      <label>
        "Currency"
        <select value={edit @currency}>
          for choice in Currency.all { <option value={choice.name}>{choice.code}</option> }
        </select>
      </label>
    </div>
    if is_new {
      <ReplacementWarning/>
    } else if @currency != store.appeal.currency {
      <p class="muted">"Amounts aren’t converted."</p>
    }
  </FormDialog>
}

fn start(appeal: Appeal) -> Bool {
  is_started = desk.replace_appeal("Started “{appeal.title}”", Book(appeal))
  if is_started { screens.go_to(:queue) }
  is_started
}

fn revise(appeal: Appeal) -> Bool { store.change("Saved the appeal", it => it.appeal = appeal) }
