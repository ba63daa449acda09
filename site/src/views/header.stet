// The bar along the top, with the screens and the commands that apply to the whole book.
import icons { Icon }
import ../desk
import ../screens { Screen }
import ../store

pub view Header() {
  <header>
    <span class="brand"><Icon name={icons.stamp}/>"New Gift or Old Promise"</span>
    <nav aria-label="Screens">
      for screen in Screen.all {
        <a
          href="?screen={screen.name}"
          aria-label={screen.label}
          aria-current={if screen == screens.current { "page" }}
        >
          <Icon name={icon_for(screen)}/>
          {screen.label}
          if to_do(screen) > 0 {
            <span class="count" id="count-{screen.name}">{to_do(screen)}</span>
          }
        </a>
      }
    </nav>
    <div class="row">
      <button
        class="ghost icon"
        aria-label="Undo the last change"
        data-tip="Undo"
        disabled={not store.can_undo}
        on.click={store.undo_change()}
      >
        <Icon name={icons.undo_2}/>
      </button>
      <button
        class="ghost icon"
        aria-label="Redo"
        data-tip="Redo"
        disabled={not store.can_redo}
        on.click={store.redo_change()}
      >
        <Icon name={icons.redo_2}/>
      </button>
    </div>
  </header>
}

fn icon_for(screen: Screen) -> icons.Drawing {
  match screen {
    :queue => icons.inbox
    :overdue => icons.bell
    :thanks => icons.heart
    :pledges => icons.handshake
    :receipts => icons.receipt_text
    :ties => icons.users
  }
}

// How many things on a screen are waiting for the officer.
fn to_do(screen: Screen) -> Int {
  match screen {
    :queue => desk.waiting.size
    :overdue => store.overdue.to_remind.size
    :thanks => store.to_thank.size
    else => 0
  }
}
