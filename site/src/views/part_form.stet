// Notes how much of a payment was handed over.
import widgets/dialog
import ../rules/arrow { Arrow }
import ../rules/money { Cents, TwoPlaces, most_typed_cents }
import ../state/desk
import ../state/settlement
import ../state/trips
import ./fields { FormButtons }
import ./name { Name }

// Unlike an Amount, it has no top, so that any excess is answered with this payment's own most.
type Typed = TwoPlaces where it >= 0.01, "Enter an amount of at least 0.01."

pub view PartForm(payment: Arrow) {
  var amount: Typed? = none

  live most = min(payment.cents, most_typed_cents)
  live is_too_much = @amount is some(typed) and typed.units > @most

  fn save() {
    cents = @amount?.units else return
    if @is_too_much { return }
    settlement.pay_part(payment, Cents(cents))
    desk.close_form()
  }

  <dialog.Dialog aria-labelledby="part-title" on.close={desk.close_form()}>
    <form on.submit={save()}>
      <h2 id="part-title">"Part of a payment"</h2>
      <p>
        <Name person={payment.from}/>" pays "<Name person={payment.to}/>" "
        <span class="amount">{trips.money(payment.cents)}</span>
      </p>
      <label>
        "Amount handed over"
        <small id="part-hint">"From 0.01 to {TwoPlaces.units(@most)}"</small>
        <span class="input">
          <span>{trips.trip.currency.symbol}</span>
          <input
            aria-label="Amount handed over"
            aria-describedby="part-hint"
            inputmode="decimal"
            placeholder="0.00"
            autocomplete="off"
            required
            autofocus
            value={edit @amount}
          />
        </span>
      </label>
      if @is_too_much {
        <p class="problem" role="alert">"The most is {trips.money(@most)}."</p>
      }
      <FormButtons at={none} can_save={not @is_too_much}/>
    </form>
  </dialog.Dialog>
}
