// Adds a bill.
import widgets/dialog
import ../rules/arrow { Person, total }
import ../rules/bill { Note, Sharer, Terms, bill_for }
import ../rules/money { Amount }
import ../state/desk
import ../state/trips
import ./fields { AmountField, NoteField, PersonField }
import ./name { Name }

pub view BillForm() {
  var payer = trips.trip.friends[0].id
  var amount: Amount? = none
  var note = ""
  var excused = Set<Person>()

  live sharers = trips.trip.people_from(@payer).filter(person => not @excused.has(person))
  live has_debtors = @sharers.any(person => person != @payer)
  live bill = if @amount is some(typed) and Note.of(@note.trim()) is some(trimmed) {
    weights = @sharers.map(person => Sharer { person, weight: 1 })
    bill_for(Terms {
      note: trimmed,
      payer: @payer,
      total: typed.units,
      way: :evenly,
      sharers: weights,
    })
  } else {
    none
  }

  live debts = @bill?.arrows() else []

  fn save() {
    finished = @bill else return
    trips.change(it => it.add_entry(:bill(finished)))
    desk.close_form()
  }

  <dialog.Dialog aria-labelledby="bill-title" on.close={desk.close_form()}>
    <form on.submit={save()}>
      <h2 id="bill-title">"Split a bill evenly"</h2>
      <PersonField label="Who paid" person={edit @payer}/>
      <AmountField amount={edit @amount}/>
      <NoteField note={edit @note}/>
      <fieldset class="sharers">
        <legend>"Shared by"</legend>
        for person in trips.trip.people() {
          <label>
            <input
              type="checkbox"
              checked={@sharers.has(person)}
              on.change={if checked { @excused.swap_remove(person) } else { @excused.add(person) }}
            />
            <Name person={person}/>
          </label>
        }
      </fieldset>
      if not @has_debtors {
        <p class="problem" role="alert">"Tick someone other than {trips.name(@payer)}."</p>
      } else {
        <p class="hint" role="status">
          "The others will owe {trips.name(@payer)} {trips.money(total(@debts))} for this."
        </p>
      }
      <footer>
        <button type="button" on.click={desk.close_form()}>"Cancel"</button>
        <button class="primary" disabled={not @has_debtors}>"Save"</button>
      </footer>
    </form>
  </dialog.Dialog>
}
