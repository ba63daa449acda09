// Takes a payout's report, and shows whether it balances before its items join the queue.
import icons { Icon }
import locale
import widgets/dialog
import ../desk
import ../rules/queue { Waiting }
import ../rules/receipt { Entry, Receipt }
import ../rules/report { Flaw, Report }
import ../store
import ./importer { SheetField, Warnings }
import ./payouts { ItemList }
import ./show

const example = "Donor,Employer,Amount,Match,Fee\nAda Moreno,Northwind Labs,250,250,15"

pub view ItemizeDialog(payout: Waiting, on.close) {
  var text = ""
  var is_month_first = locale.is_month_first()

  live whole = payout.entry.receipt
  live found = report.read(@text, @whole, @is_month_first)
  live flaw = @found.flaw(@whole)
  live doubts = @found.items
    .filter(it => queue.is_like_another(it, payout.id, store.ledger))
    .map(it => "{show.receipt(it)}, {show.date(it.date)}")

  fn submit() {
    if @flaw is none and desk.itemize(payout, @found) { on.close() }
  }

  <dialog.AlertDialog aria-label="Itemize" on.close={on.close()}>
    <form on.submit={submit()}>
      <hgroup>
        <h2>"Itemize {show.receipt(@whole)}"</h2>
        <p>
          "Its report needs Amount, and Donor or First name and Last name. It may have Employer, Match, Fee, Date and Memo."
        </p>
      </hgroup>
      <SheetField example={example} text={edit @text} is_month_first={edit @is_month_first}/>
      if not @found.items.is_empty() { <Preview found={@found} whole={@whole}/> }
      if not @text.is_blank() { <Outcome flaw={@flaw} problems={@found.problems}/> }
      if not @doubts.is_empty() {
        <Warnings
          id="doubts"
          title="These look like receipts that you have, and may count twice:"
          lines={@doubts}
        />
      }
      <footer>
        <button type="button" class="ghost" on.click={on.close()}>"Cancel"</button>
        <button class="primary" disabled={@flaw is not none}>
          "Queue {@found.items.size.with_noun("item", "items")}"
        </button>
      </footer>
    </form>
  </dialog.AlertDialog>
}

view Preview(found: Report, whole: Receipt) {
  <div class="preview">
    <ItemList items={found.items.map(receipt => Entry { receipt })} marks_waiting={false}/>
    <dl id="balance">
      <div><dt>"Gifts"</dt><dd>{show.sum(found.gifts())}</dd></div>
      <div><dt>"Matches"</dt><dd>{show.sum(found.matches())}</dd></div>
      <div><dt>"Less fees"</dt><dd>{show.sum(found.fees)}</dd></div>
      <div class="net" class.off={found.flaw(whole) is not none}>
        <dt>"Comes to"</dt><dd>{show.sum(whole.amount + found.excess(whole))}</dd>
      </div>
    </dl>
  </div>
}

view Outcome(flaw: Flaw?, problems: [Text]) {
  <div id="outcome" role="status">
    match flaw {
      none => <p class="alert success"><Icon name={icons.check}/>"It balances to the cent."</p>
      some(:unreadable) => <Warnings
        title="The report is refused until these are mended:"
        lines={problems}
      />
      some(:no_items) => <p class="alert warning">"The report has no gifts or matches."</p>
      some(:over(by)) => <p class="alert danger">
        "The report comes to {show.sum(by)} more than the payout."
      </p>
      some(:short(by)) => <p class="alert danger">
        "The report comes to {show.sum(by)} less than the payout."
      </p>
    }
  </div>
}
