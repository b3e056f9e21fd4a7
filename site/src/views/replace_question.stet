// Asks before the person's own trip is replaced, and names the payments that would be forgotten.
import widgets/dialog
import ../rules/arrow { Arrow }
import ../rules/trip { Trip }
import ../state/replacement
import ../state/trips
import ./name { Name }

const most_listed = 3

pub view ReplaceQuestion(next: Trip) {
  live title = if next.title.is_empty() { "a new one" } else { "“{next.title}”" }
  live forgotten = trips.trip.forgotten_by(next)

  <dialog.AlertDialog aria-labelledby="replace-title" on.close={replacement.decline()}>
    <form on.submit={replacement.accept()}>
      <h2 id="replace-title">"Replace your trip with {@title}?"</h2>
      if not @forgotten.is_empty() { <Forgotten payments={@forgotten}/> }
      <p>"This page keeps one trip at a time. To keep yours, cancel and copy its link first."</p>
      <footer>
        <button type="button" on.click={replacement.decline()}>"Cancel"</button>
        <button class="danger">"Replace"</button>
      </footer>
    </form>
  </dialog.AlertDialog>
}

view Forgotten(payments: [Arrow]) {
  live count = payments.size.with_noun("payment", "payments")

  <div class="forgotten" role="alert">
    <p class="problem">
      "{@count} would be forgotten{if payments.size > most_listed { ", including" } else { "" }}:"
    </p>
    <ul>
      for at, made in payments[..min(payments.size, most_listed)] key at {
        <li>
          <Name person={made.from}/>" paid "<Name person={made.to}/>" {trips.money(made.cents)}"
        </li>
      }
    </ul>
  </div>
}
