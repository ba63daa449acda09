// A receipt, drawn as a check, with a rubber stamp for the verdict that it's about to get.
import icons { Icon }
import locale
import ../rules/draft { Stamp }
import ../rules/receipt { Receipt }
import ./show

// An item has the `payout` that it came in.
pub view Slip(receipt: Receipt, payout: Receipt?, stamp: Stamp, children: view()) {
  <article id="on-desk" class="slip" tabindex="-1" aria-label="Receipt from {receipt.payer.text}">
    <header>
      <div><small>"Received from"</small><h2>{receipt.payer.text}</h2></div>
      <div class="corner"><time>{locale.date(receipt.date)}</time>children()</div>
    </header>
    <div class="middle">
      <strong class="amount">{show.sum(receipt.amount)}</strong>
      <span class="stamp" key={stamp} data-stamp={stamp.name}>{stamp.label}</span>
    </div>
    if receipt.memo.employee is some(employee) {
      <p id="employee" class="memo"><small>"Match for"</small><span>{employee.text}</span></p>
    }
    <p class="memo"><small>"Memo"</small><span>{receipt.memo.text}</span></p>
    if not receipt.memo.cells.is_empty() {
      <dl class="cells">
        for index, cell in receipt.memo.cells key index {
          <div><dt>{cell.heading}</dt><dd>{cell.text}</dd></div>
        }
      </dl>
    }
    if payout is some(whole) {
      <p id="payout" class="stub">
        <Icon name={icons.list_tree}/>
        "Part of the payout of {show.receipt(whole)}, {show.date(whole.date)}"
      </p>
    }
  </article>
}
