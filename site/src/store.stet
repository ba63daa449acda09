// The appeal that's open, which is saved in the browser. Other files can read it, and can change it
// only through `change`.
import locale
import storage
import time { Date }
import ./rules/totals { Totals }
import ./sample

pub var today = local_today()
var first_visit = sample.build(local_today())

live saved = storage.slot("appeal", @first_visit)

pub live book = @saved.value
pub live appeal = @book.appeal
pub live ledger = @book.ledger
pub live ties = @book.ties
pub live totals = Totals.of(@ledger)

fn local_today() -> Date { locale.local_date(Clock.now()) else time.date(Clock.now()) }

// A page that's left open overnight has to notice what has become overdue.
task follow_the_date {
  loop {
    await sleep(1m)
    @today = local_today()
  }
}
