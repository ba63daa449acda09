// A desk for a gift officer, which counts each donation once.
import icons { Icon }
import widgets/tooltips
import ./views/queue { Queue }
import ./views/total { Total }

view Page() {
  <div class="shell">
    <header>
      <span class="brand"><Icon name={icons.stamp}/>"New Gift or Old Promise"</span>
    </header>
    <main>
      <Total/>
      <Queue/>
    </main>
    <tooltips.Tooltips/>
  </div>
}
