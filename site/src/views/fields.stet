// The fields and buttons that a debt or a bill is entered with.
import ../rules/arrow { Person }
import ../rules/bill { max_note_length }
import ../rules/money { Amount }
import ../state/desk
import ../state/trips

pub view PersonField(label: Str, edit person: Person) {
  <label>
    {label}
    <select value={edit @person}>
      for friend in trips.trip.friends { <option value="{friend.id}">{friend.name}</option> }
    </select>
  </label>
}

// Every browser accepts the page's own decimal point. The hint is above the field, since the
// browser's message about a refused amount covers what's below it.
pub view AmountField(edit amount: Amount?) {
  <label>
    "Amount"
    <small id="amount-hint">"Like 12.50, from 0.01 to 10,000,000"</small>
    <span class="input">
      <span>{trips.trip.currency.symbol}</span>
      <input
        aria-label="Amount"
        aria-describedby="amount-hint"
        inputmode="decimal"
        placeholder="0.00"
        autocomplete="off"
        required
        autofocus
        value={edit @amount}
      />
    </span>
  </label>
}

pub view NoteField(edit note: Text) {
  <label>
    "What for"
    <input
      placeholder="Optional"
      maxlength={max_note_length}
      autocomplete="off"
      value={edit @note}
    />
  </label>
}

// `at` is the place of the debt or bill that's being changed, or none for a new one.
pub view FormButtons(at: Int?, can_save: Bool) {
  fn delete(place: Int) {
    trips.change(it => it.remove_entry(place))
    desk.close_form()
  }

  <footer>
    if at is some(place) {
      <button type="button" class="ghost danger aside" on.click={delete(place)}>"Delete"</button>
    }
    <button type="button" on.click={desk.close_form()}>"Cancel"</button>
    <button class="primary" disabled={not can_save}>"Save"</button>
  </footer>
}
