import widgets/dialog
import widgets/shortcuts { Command }
import widgets/toasts
import widgets/tooltips
import ./state/desk
import ./state/pen
import ./state/replacement
import ./state/trips
import ./views/bill_form { BillForm }
import ./views/debt_form { DebtForm }
import ./views/panel { Panel }
import ./views/part_form { PartForm }
import ./views/replace_question { ReplaceQuestion }
import ./views/stage { Stage }
import ./views/top_bar { TopBar }

// The trip can change while a question is open, and may_erase allows for that.
claim never uses dialog.confirm except [trips.may_erase]

type Shortcut = undo | redo | cancel

const commands = [
  Command { id: Shortcut.undo, label: "Undo", keys: "mod+z" },
  Command { id: Shortcut.redo, label: "Redo", keys: "mod+shift+z" },
  Command { id: Shortcut.cancel, label: "Stop drawing or highlighting", keys: "escape" },
]

fn run(shortcut: Shortcut) {
  match shortcut {
    :undo => trips.undo_change()
    :redo => trips.redo_change()
    :cancel => pen.let_go()
  }
}

view Page() {
  var listener = shortcuts.Listener()

  <div
    class="app"
    on.keydown={if @listener.press(event, commands) is some(shortcut) { run(shortcut) }}
  >
    <TopBar/>
    if replacement.offer is some(offer) { <ReplaceQuestion next={offer.trip}/> }
    <main>
      <Stage/>
      <Panel/>
    </main>
    if desk.form is some(form) {
      match form {
        :debt(from, to, at) => <DebtForm debtor={from} creditor={to} at={at}/>
        :bill(at) => <BillForm at={at}/>
        :part_paid(payment) => <PartForm payment={payment}/>
      }
    }
    <dialog.ConfirmDialog/>
    <toasts.ToastList/>
    <tooltips.Tooltips/>
  </div>
}
