// A desk for a gift officer, which counts each donation once.
import icons { Icon }
import widgets/toasts
import widgets/tooltips
import ./store
import ./views/queue { Queue }
import ./views/total { Total }

view Page() {
  <div class="shell">
    <header>
      <span class="brand"><Icon name={icons.stamp}/>"New Gift or Old Promise"</span>
      <div class="row">
        <button
          class="ghost icon"
          aria-label="Undo the last change"
          data-tip="Undo"
          disabled={not store.can_undo}
          on.click={store.undo_change()}
        >
          <Icon name={icons.undo_2}/>
        </button>
        <button
          class="ghost icon"
          aria-label="Redo"
          data-tip="Redo"
          disabled={not store.can_redo}
          on.click={store.redo_change()}
        >
          <Icon name={icons.redo_2}/>
        </button>
      </div>
    </header>
    <main>
      <Total/>
      <Queue/>
    </main>
    <toasts.ToastList/>
    <tooltips.Tooltips/>
  </div>
}
