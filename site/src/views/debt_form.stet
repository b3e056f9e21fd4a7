// Adds a debt, or changes one.
import icons { Icon }
import widgets/dialog
import ../rules/arrow { Arrow, Person }
import ../rules/money { Amount, amount_of }
import ../rules/trip { Debt }
import ../state/desk
import ../state/trips
import ./fields { AmountField, DeleteButton, FormButtons, NoteField, PersonField }

// `at` is the debt's place in the trip, or none for a new one.
pub view DebtForm(debtor: Person, creditor: Person, at: Int?) {
  var from = debtor
  var to = creditor
  var amount = if existing(at) is some(debt) { amount_of(debt.arrow.cents) } else { none }
  var note = existing(at)?.note else ""

  fn save() {
    cents = @amount?.units else return
    if @from == @to { return }
    desk.save_form(at, :debt(Debt { arrow: Arrow(@from, @to, cents), note: @note.trim() }))
  }

  <dialog.Dialog aria-labelledby="debt-title" on.close={desk.close_form()}>
    <form on.submit={save()}>
      <h2 id="debt-title">
        if at is none { "A new debt" } else { "Change this debt" }
      </h2>
      <div class="side-by-side">
        <PersonField label="Who owes" person={edit @from}/>
        <button
          type="button"
          class="ghost icon"
          aria-label="Swap them"
          on.click={(@from, @to) = (@to, @from)}
        >
          <Icon name={icons.arrow_left_right}/>
        </button>
        <PersonField label="To whom" person={edit @to}/>
      </div>
      if @from == @to {
        <p class="problem" role="alert">"Choose two different people."</p>
      }
      <AmountField amount={edit @amount}/>
      <NoteField note={edit @note}/>
      <FormButtons can_save={@from != @to}>
        if at is some(place) { <DeleteButton at={place}/> }
      </FormButtons>
    </form>
  </dialog.Dialog>
}

fn existing(at: Int?) -> Debt? {
  if trips.trip.entries.get(try at) is some(:debt(debt)) { debt } else { none }
}
