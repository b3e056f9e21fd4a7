// The fields and buttons that a debt, a bill or a part payment is entered with.
import ../rules/arrow { Person }
import ../rules/bill { max_note_length }
import ../rules/money { Amount }
import ../state/desk
import ../state/trips

pub view PersonField(label: Str, edit person: Person) {
  <label>
    {label}
    <select value={edit @person}>
      for friend in trips.trip.friends { <option value="{friend.id}">{friend.name}</option> }
    </select>
  </label>
}

// Every browser accepts the page's own decimal point, so the example has that.
pub view AmountField(edit amount: Amount?) {
  <MoneyField label="Amount" hint="Like 12.50, from 0.01 to 10,000,000" value={edit @amount}/>
}

// The hint is above the field, since the browser's message about a refused amount covers what's
// below it.
pub view MoneyField(label: Str, hint: Str, ...input) {
  <label>
    {label}
    <small id="amount-hint">{hint}</small>
    <span class="input">
      <span>{trips.trip.currency.symbol}</span>
      <input
        aria-label={label}
        aria-describedby="amount-hint"
        inputmode="decimal"
        placeholder="0.00"
        autocomplete="off"
        required
        autofocus
        ...
      />
    </span>
  </label>
}

pub view NoteField(edit note: Text) {
  <label>
    "What for"
    <input
      placeholder="Optional"
      maxlength={max_note_length}
      autocomplete="off"
      value={edit @note}
    />
  </label>
}

// Any children, such as a DeleteButton, go before Cancel and Save.
pub view FormButtons(can_save: Bool, children: view()) {
  <footer>
    children()
    <button type="button" on.click={desk.close_form()}>"Cancel"</button>
    <button class="primary" disabled={not can_save}>"Save"</button>
  </footer>
}

// `at` is the place of the debt or bill that's being changed.
pub view DeleteButton(at: Int) {
  fn delete() {
    trips.change(it => it.remove_entry(at))
    desk.close_form()
  }

  <button type="button" class="ghost danger aside" on.click={delete()}>"Delete"</button>
}
