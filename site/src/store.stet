// The appeal that's open, which is saved in the browser. Other files can read it, and can change it
// only through `change`.
import locale
import storage
import text_search
import time { Date }
import extra/undo
import widgets/toasts
import ./moving
import ./rules/book { Book }
import ./rules/ledger { Refusal }
import ./rules/thanks
import ./rules/ties { MainNames }
import ./rules/totals { Totals }
import ./sample

const appeal_key = "appeal"

pub var today = local_today()
var first_visit = sample.build(local_today())
var area = moving.move_to_safety(appeal_key)

var history = undo.History<Book>.new(max_steps: 50)

live saved = storage.slot(
  appeal_key,
  @first_visit,
  area: @area,
  shows_notice: false,
  on.outside_change: forget_history(),
)

pub live book = @saved.value
pub live appeal = @book.appeal
pub live ledger = @book.ledger
pub live ties = @book.ties
pub live known_names = @book.known_names()
pub live main_names = MainNames.of(@ties)
pub live to_thank = thanks.people(@ledger, @main_names, false)
pub live totals = Totals.of(@ledger)

pub live is_unreadable = @saved.is_unreadable
pub live has_save_failed = @saved.has_failed
pub live can_undo = @history.can_undo()
pub live can_redo = @history.can_redo()

data OutOfDate {}

// Makes a change as one step that can be undone, and says `done` once it's made. A change that's
// refused leaves the book as it was, says why, and returns false.
pub fn change(done: Str, make_change: pure fn(edit Book) fails Refusal) -> ignorable Bool {
  before = copy @book
  @saved.change(newest => {
    is_as_shown = newest == before
    make_change(edit newest)

    // The officer chose by what the page showed. The change's own refusal would say more.
    if not is_as_shown { fail OutOfDate {} }
  }) catch failure {
    @saved.read_again()
    why = match failure {
      Refusal(refusal) => explain(refusal)
      OutOfDate(_) => "Another tab has just changed the appeal. Look it over, and try again."
    }

    toasts.show(why, kind: :error)
    return false
  }

  @history.record(before)
  offer_undo(done)
  true
}

pub table explain(refusal: Refusal) -> Str {
  :gone               => "That has been changed or removed since you opened it."
  :already_decided    => "That receipt already has a verdict."
  :more_than_received => "The parts come to more than was received."
  :more_than_owed     => "That’s more than the pledge still owes."
  :less_than_settled  => "A pledge can’t be less than what has been paid or written off."
  :has_payments       => "Receipts are linked to this pledge. Reopen them first, or write off the rest."
  :is_item            => "That’s an item of a payout, which has to balance. Put the payout back together first."
  :unbalanced         => "The items, less the fees, don’t come to the payout."
  :items_decided      => "Some of its items have verdicts. Reopen them first."
}

// Only the latest change is offered, so that the button always undoes what's written beside it.
action offer_undo(done: Text) {
  restart if running

  if await toasts.show_with_button(done, "Undo", kind: :success, duration: 6s) { undo_change() }
}

pub fn undo_change() {
  @saved.read_again()
  var earlier = copy @book
  if @history.undo(edit earlier) { @saved.set(earlier) }
  offer_undo.stop()
}

pub fn redo_change() {
  @saved.read_again()
  var later = copy @book
  if @history.redo(edit later) { @saved.set(later) }
}

// Going back past another tab's change would erase it.
fn forget_history() {
  @history.clear()
  offer_undo.stop()
}

// The first few known names that have what's been typed in them.
pub fn names_with(typed: Str) -> List<Text> {
  var found = @known_names
    .filter(name => text_search.contains(name.text, typed.trim()))
    .map(name => name.text)
  found.truncate(8)
  found
}

fn local_today() -> Date { locale.local_date(Clock.now()) else time.date(Clock.now()) }

// A page that's left open overnight has to notice what has become overdue.
task follow_the_date {
  loop {
    await sleep(1m)
    @today = local_today()
  }
}
