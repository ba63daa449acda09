// A receipt, drawn as a check, with a rubber stamp for the verdict that it's about to get.
import locale
import ../rules/draft { Stamp }
import ../rules/receipt { Receipt }
import ./show

pub view Slip(receipt: Receipt, stamp: Stamp, children: view()) {
  <article id="on-desk" class="slip" tabindex="-1" aria-label="Receipt from {receipt.payer.text}">
    <header>
      <div><small>"Received from"</small><h2>{receipt.payer.text}</h2></div>
      <div class="corner"><time>{locale.date(receipt.date)}</time>children()</div>
    </header>
    <div class="middle">
      <strong class="amount">{show.sum(receipt.amount)}</strong>
      <span class="stamp" key={stamp} data-stamp={stamp.name}>{stamp.label}</span>
    </div>
    <p class="memo"><small>"Memo"</small><span>{receipt.memo.text}</span></p>
    if not receipt.memo.cells.is_empty() {
      <dl class="cells">
        for index, cell in receipt.memo.cells key index {
          <div><dt>{cell.heading}</dt><dd>{cell.text}</dd></div>
        }
      </dl>
    }
  </article>
}
