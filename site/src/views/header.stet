// The bar along the top, with the screens and the commands that apply to the whole book.
import icons { Icon }
import widgets/menus
import ../desk
import ../dialogs
import ../screens { Screen }
import ../store
import ./backup

pub view Header() {
  <header>
    <span class="brand">
      <Icon name={icons.stamp}/><span class="name">"New Gift or Old Promise"</span>
    </span>
    <nav aria-label="Screens">
      for screen in Screen.all {
        <a
          href="?screen={screen.name}"
          aria-label={screen.label}
          aria-current={if screen == screens.current { "page" }}
        >
          <Icon name={icon_for(screen)}/>
          {screen.label}
          if to_do(screen) > 0 {
            <span class="count" id="count-{screen.name}">{to_do(screen)}</span>
          }
        </a>
      }
    </nav>
    <div class="row">
      <button
        class="ghost icon"
        aria-label="Undo the last change"
        data-tip="Undo"
        disabled={not store.can_undo}
        on.click={store.undo_change()}
      >
        <Icon name={icons.undo_2}/>
      </button>
      <button
        class="ghost icon"
        aria-label="Redo"
        data-tip="Redo"
        disabled={not store.can_redo}
        on.click={store.redo_change()}
      >
        <Icon name={icons.redo_2}/>
      </button>
      <AppealMenu/>
    </div>
  </header>
}

view AppealMenu() {
  <menus.Menu class="ghost icon" aria-label="This appeal">
    view label() { <Icon name={icons.settings}/> }
    <menus.MenuItem on.click={dialogs.open(:edit_appeal)}>"Name, goal and currency"</menus.MenuItem>
    <menus.MenuItem on.click={backup.download()}>"Download a backup"</menus.MenuItem>
    <menus.MenuItem on.click={dialogs.open(:restore)}>
      "Restore a backup or the sample"
    </menus.MenuItem>
    <menus.MenuItem on.click={dialogs.open(:new_appeal)}>"Start a new appeal"</menus.MenuItem>
    <menus.MenuItem on.click={dialogs.open(:help)}>"How it counts, and keys"</menus.MenuItem>
  </menus.Menu>
}

fn icon_for(screen: Screen) -> icons.Drawing {
  match screen {
    :queue => icons.inbox
    :overdue => icons.bell
    :thanks => icons.heart
    :pledges => icons.handshake
    :receipts => icons.receipt_text
    :ties => icons.users
  }
}

// How many things on a screen are waiting for the officer.
fn to_do(screen: Screen) -> Int {
  match screen {
    :queue => desk.waiting.size
    :overdue => desk.overdue.to_remind.size
    :thanks => store.to_thank.size
    else => 0
  }
}
