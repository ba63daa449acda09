// A desk for a gift officer, which counts each donation once.
import site
import widgets/toasts
import widgets/tooltips
import ./commands
import ./dialogs
import ./screens
import ./views/appeal { AppealForm, Notices }
import ./views/backup { RestoreDialog }
import ./views/header { Header }
import ./views/help { Help }
import ./views/importer { ImportDialog }
import ./views/itemizer { ItemizeDialog }
import ./views/overdue { OverdueScreen }
import ./views/pledges { PledgesScreen }
import ./views/queue { Queue }
import ./views/receipt_form { ReceiptForm }
import ./views/receipts { ReceiptsScreen }
import ./views/thanks { ThanksScreen }
import ./views/ties { TiesScreen }
import ./views/total { Total }

const config = site.Config { base: "./" }

view Page() {
  <div class="shell" on.keydown={commands.press(event)}>
    <title>"{screens.current.label} · New Gift or Old Promise"</title>
    <Header/>
    <main>
      <Notices/>
      <Total/>
      match screens.current {
        :queue => <Queue/>
        :overdue => <OverdueScreen/>
        :thanks => <ThanksScreen/>
        :pledges => <PledgesScreen/>
        :receipts => <ReceiptsScreen/>
        :ties => <TiesScreen/>
      }
    </main>
    <OpenDialog/>
    <toasts.ToastList/>
    <tooltips.Tooltips/>
  </div>
}

view OpenDialog() {
  open = dialogs.current else return

  match open {
    :receipt(original) => <ReceiptForm
      key={original?.id}
      original={original}
      on.close={dialogs.close()}
    />
    :itemize(payout) => <ItemizeDialog key={payout.id} payout={payout} on.close={dialogs.close()}/>
    :import_sheet(kind) => <ImportDialog kind={kind} on.close={dialogs.close()}/>
    :new_appeal => <AppealForm is_new={true} on.close={dialogs.close()}/>
    :edit_appeal => <AppealForm is_new={false} on.close={dialogs.close()}/>
    :help => <Help on.close={dialogs.close()}/>
    :restore => <RestoreDialog on.close={dialogs.close()}/>
  }
}
