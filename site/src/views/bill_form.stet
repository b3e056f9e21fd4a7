// Adds a bill, or changes one.
import widgets/dialog
import ../rules/arrow { Person, total }
import ../rules/bill { Note, Sharer, Terms, bill_for }
import ../rules/money { amount_of }
import ../state/desk
import ../state/trips
import ./fields { AmountField, FormButtons, NoteField, PersonField }
import ./name { Name }

// `at` is the bill's place in the trip, or none for a new one.
pub view BillForm(at: Int?) {
  var payer = existing(at)?.payer else trips.trip.friends[0].id
  var amount = amount_of(existing(at)?.total else 0)
  var note: Text = existing(at)?.note else ""
  var ticked = Set.of(existing(at)?.people() else trips.trip.people())

  live sharers = trips.trip.people_from(@payer).filter(person => @ticked.has(person))
  live has_debtors = @sharers.any(person => person != @payer)
  live bill = if @amount is some(typed) and Note.of(@note.trim()) is some(trimmed) {
    weights = @sharers.map(person => Sharer { person, weight: 1 })
    bill_for(Terms {
      note: trimmed,
      payer: @payer,
      total: typed.units,
      way: :evenly,
      sharers: weights,
    })
  } else {
    none
  }

  live debts = @bill?.arrows() else []

  fn save() { desk.save_form(at, :bill(@bill else return)) }

  <dialog.Dialog aria-labelledby="bill-title" on.close={desk.close_form()}>
    <form on.submit={save()}>
      <h2 id="bill-title">
        if at is none { "Split a bill" } else { "Change this bill" }
      </h2>
      <PersonField label="Who paid" person={edit @payer}/>
      <AmountField amount={edit @amount}/>
      <NoteField note={edit @note}/>
      <fieldset class="sharers">
        <legend>"Shared by"</legend>
        for person in trips.trip.people() {
          <label>
            <input
              type="checkbox"
              checked={@sharers.has(person)}
              on.change={if checked { @ticked.add(person) } else { @ticked.swap_remove(person) }}
            />
            <Name person={person}/>
          </label>
        }
      </fieldset>
      if not @has_debtors {
        <p class="problem" role="alert">"Tick someone other than {trips.name(@payer)}."</p>
      } else {
        <p class="hint" role="status">
          "The others will owe {trips.name(@payer)} {trips.money(total(@debts))} for this."
        </p>
      }
      <FormButtons at={at} can_save={@has_debtors}/>
    </form>
  </dialog.Dialog>
}

fn existing(at: Int?) -> Terms? {
  if trips.trip.entries.get(try at) is some(:bill(bill)) { bill.terms } else { none }
}
