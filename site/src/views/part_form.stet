// Notes how much of a payment was handed over.
import widgets/dialog
import ../rules/arrow { Arrow }
import ../rules/money { Cents, TwoPlaces, most_typed_cents }
import ../state/desk
import ../state/settlement
import ../state/trips
import ./fields { FormButtons, MoneyField }
import ./name { Name }

// Unlike an Amount, it has no top, so that any excess is answered with this payment's own most.
type Typed = TwoPlaces where it >= 0.01, "Enter an amount of at least 0.01."

pub view PartForm(payment: Arrow) {
  var amount: Typed? = none

  live most = min(payment.cents, most_typed_cents)
  live is_too_much = @amount is some(typed) and typed.units > @most

  fn save() {
    cents = @amount?.units else return
    if @is_too_much { return }
    settlement.pay_part(payment, Cents(cents))
    desk.close_form()
  }

  <dialog.Dialog aria-labelledby="part-title" on.close={desk.close_form()}>
    <form on.submit={save()}>
      <h2 id="part-title">"Part of a payment"</h2>
      <p>
        <Name person={payment.from}/>" pays "<Name person={payment.to}/>" "
        <span class="amount">{trips.money(payment.cents)}</span>
      </p>
      <MoneyField
        label="Amount handed over"
        hint="From 0.01 to {TwoPlaces.units(@most)}"
        value={edit @amount}
      />
      if @is_too_much {
        <p class="problem" role="alert">"The most is {trips.money(@most)}."</p>
      }
      <FormButtons can_save={not @is_too_much}/>
    </form>
  </dialog.Dialog>
}
