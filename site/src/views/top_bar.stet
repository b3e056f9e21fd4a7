// The page's name, and what applies to the whole trip.
import icons { Icon }
import widgets/dialog
import widgets/menus
import ../rules/samples
import ../rules/trip { Trip }
import ../state/desk
import ../state/trips

pub view TopBar() {
  <header class="top">
    <h1>
      <img src="/logo.svg" alt=""/>"Untangle " <small class="wide-only">"who owes whom"</small>
    </h1>
    <p class="trip-title wide-only">{trips.trip.title}</p>
    <button
      class="ghost icon end"
      aria-label="Undo"
      data-tip="Undo"
      disabled={not trips.history.can_undo()}
      on.click={trips.undo_change()}
    >
      <Icon name={icons.undo_2}/>
    </button>
    <button
      class="ghost icon"
      aria-label="Redo"
      data-tip="Redo"
      disabled={not trips.history.can_redo()}
      on.click={trips.redo_change()}
    >
      <Icon name={icons.redo_2}/>
    </button>
    <menus.Menu>
      view label() { "New trip" <Icon name={icons.chevron_down}/> }
      <menus.MenuItem on.click={start(Trip())}>"Start from scratch"</menus.MenuItem>
      <menus.MenuItem on.click={start(samples.lisbon())}>"Sample: a week in Lisbon"</menus.MenuItem>
      <menus.MenuItem on.click={start(samples.ski_cabin())}>
        "Sample: a group that can't settle"
      </menus.MenuItem>
    </menus.Menu>
  </header>
}

action start(next: Trip) {
  skip if running

  if trips.has_own_work {
    detail = "This page keeps one trip at a time."
    if not await dialog.confirm(
      "Replace your trip?",
      detail,
      accept: "Replace",
      is_destructive: true,
    ) {
      return
    }
  }

  trips.open(next)
  desk.open(if next.friends.is_empty() { :friends } else { :debts })
  if next.friends.is_empty() { Window.focus("new-friend") }
}
