// The pieces that the forms share.
import time { Date }
import widgets/combobox
import widgets/dialog
import ../rules/pledge { Day }
import ../store

pub const amount_advice = "Enter the amount as a number, such as 250 or 1,250.50."
pub const date_advice = "Enter a date from 1900 to 2999."

pub fn valid_day(date: Date?) -> Day? { Day.of(try date) }

// A click outside does nothing, so that a stray one can't lose a half-filled form.
pub view FormDialog(title: Str, accept: Str, problem: Str, children: view(), on.submit, on.close) {
  <dialog.AlertDialog aria-label={title} on.close={on.close()}>
    <form on.submit={on.submit()}>
      <h2>{title}</h2>
      children()
      if not problem.is_empty() { <p class="alert danger" role="alert">{problem}</p> }
      <footer>
        <button type="button" class="ghost" on.click={on.close()}>"Cancel"</button>
        <button class="primary">{accept}</button>
      </footer>
    </form>
  </dialog.AlertDialog>
}

// Offers the names that are already in the book, so that one donor keeps one spelling.
pub view NameField(label: Str, edit text: Text, hint: Str = "") {
  <label>
    {label}
    <div class="name-field">
      <combobox.Combobox
        aria-label={label}
        no_options=""
        text={@text}
        options={if @text.is_blank() { [] } else { store.names_with(@text) }}
        on.input={@text = value}
        on.pick={@text = value}
      >
        view row(name) { {name} }
      </combobox.Combobox>
    </div>
    if not hint.is_empty() { <small>{hint}</small> }
  </label>
}

pub view AmountField(label: Str, edit text: Text, is_fixed: Bool = false) {
  <label>
    {label}<input inputmode="decimal" autocomplete="off" disabled={is_fixed} value={edit @text}/>
  </label>
}
