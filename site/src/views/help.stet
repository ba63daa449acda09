// How the page counts, and its keys.
import widgets/dialog
import widgets/shortcuts
import ../commands

pub view Help(on.close) {
  <dialog.Dialog aria-label="How it counts" on.close={on.close()}>
    <form on.submit={on.close()}>
      <h2>"How it counts"</h2>
      <ul>
        <li>
          <b>"A promise counts once, "</b>
          "when it’s made. An installment only moves money from promised to received."
        </li>
        <li>
          <b>"A receipt counts once it has a verdict, "</b>
          "since until then it may be a promise that’s counted already."
        </li>
        <li><b>"An employer’s match is new money, "</b>"unless the employer had promised it."</li>
        <li>
          <b>"A payout counts as its items, "</b>
          "once you itemize it. Donors get full credit, and its fees reduce nothing."
        </li>
        <li><b>"Thanks are free. "</b>"Thank as many people for a gift as you like."</li>
        <li>
          <b>"Nobody is listed for a reminder "</b>
          "while the queue has a receipt with their name, a name that’s tied to them, an amount that they owe, or no name at all, or one that may be a giving service’s next payout."
        </li>
      </ul>
      <shortcuts.Sheet commands={commands.all}/>
      <footer>
        <span class="muted">"Everything stays in this browser."</span>
        <button class="primary">"Close"</button>
      </footer>
    </form>
  </dialog.Dialog>
}
