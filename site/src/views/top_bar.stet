// The page's name, and what applies to the whole trip.
import icons { Icon }
import widgets/dialog
import widgets/menus
import ../rules/arrow { Arrow }
import ../rules/samples
import ../rules/trip { Trip }
import ../state/desk
import ../state/sharing
import ../state/trips
import ./name { Name }

const most_listed = 3

pub view TopBar() {
  <header class="top">
    <h1>
      <img src="/logo.svg" alt=""/>"Untangle " <small class="wide-only">"who owes whom"</small>
    </h1>
    <p class="trip-title wide-only">{trips.trip.title}</p>
    if trips.is_sample { <span class="badge wide-only">"Sample"</span> }
    <button
      class="ghost icon end"
      aria-label="Undo"
      data-tip="Undo"
      disabled={not trips.history.can_undo()}
      on.click={trips.undo_change()}
    >
      <Icon name={icons.undo_2}/>
    </button>
    <button
      class="ghost icon"
      aria-label="Redo"
      data-tip="Redo"
      disabled={not trips.history.can_redo()}
      on.click={trips.redo_change()}
    >
      <Icon name={icons.redo_2}/>
    </button>
    <button class="ghost" aria-label="Copy link" on.click={sharing.copy_link()}>
      <Icon name={icons.link}/><span class="wide-only">"Copy link"</span>
    </button>
    <menus.Menu>
      view label() { "New trip" <Icon name={icons.chevron_down}/> }
      <menus.MenuItem on.click={sharing.propose(Trip(), :friends)}>
        "Start from scratch"
      </menus.MenuItem>
      <menus.MenuItem on.click={sharing.propose(samples.lisbon(), :debts)}>
        "Sample: a week in Lisbon"
      </menus.MenuItem>
      <menus.MenuItem on.click={sharing.propose(samples.ski_cabin(), :debts)}>
        "Sample: a group that can't settle"
      </menus.MenuItem>
    </menus.Menu>
  </header>
  if sharing.offer is some(offer) { <ReplaceQuestion next={offer.trip}/> }
}

view ReplaceQuestion(next: Trip) {
  live title = if next.title.is_empty() { "a new one" } else { "“{next.title}”" }
  live forgotten = trips.trip.forgotten_by(next)

  <dialog.AlertDialog aria-labelledby="replace-title" on.close={sharing.decline()}>
    <form on.submit={sharing.accept()}>
      <h2 id="replace-title">"Replace your trip with {@title}?"</h2>
      if not @forgotten.is_empty() { <Forgotten payments={@forgotten}/> }
      <p>"This page keeps one trip at a time. To keep yours, cancel and copy its link first."</p>
      <footer>
        <button type="button" on.click={sharing.decline()}>"Cancel"</button>
        <button class="danger">"Replace"</button>
      </footer>
    </form>
  </dialog.AlertDialog>
}

view Forgotten(payments: [Arrow]) {
  live count = payments.size.with_noun("payment", "payments")

  <div class="forgotten" role="alert">
    <p class="problem">
      "{@count} would be forgotten{if payments.size > most_listed { ", including" } else { "" }}:"
    </p>
    <ul>
      for at, made in payments[..min(payments.size, most_listed)] key at {
        <li>
          <Name person={made.from}/>" paid "<Name person={made.to}/>" {trips.money(made.cents)}"
        </li>
      }
    </ul>
  </div>
}
