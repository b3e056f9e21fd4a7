// The page's name and the trip's, with Undo, Redo, Copy link and the menu of new trips.
import icons { Icon }
import widgets/menus
import ../rules/samples
import ../rules/trip { Trip }
import ../state/replacement
import ../state/sharing
import ../state/trips

pub view TopBar() {
  <header class="top">
    <h1>
      <img src="/logo.svg" alt=""/>"Untangle " <small class="wide-only">"who owes whom"</small>
    </h1>
    <p class="trip-title wide-only">{trips.trip.title}</p>
    if trips.is_sample { <span class="badge wide-only">"Sample"</span> }
    <button
      class="ghost icon end"
      aria-label="Undo"
      data-tip="Undo"
      disabled={not trips.history.can_undo()}
      on.click={trips.undo_change()}
    >
      <Icon name={icons.undo_2}/>
    </button>
    <button
      class="ghost icon"
      aria-label="Redo"
      data-tip="Redo"
      disabled={not trips.history.can_redo()}
      on.click={trips.redo_change()}
    >
      <Icon name={icons.redo_2}/>
    </button>
    <button class="ghost" aria-label="Copy link" on.click={sharing.copy_link()}>
      <Icon name={icons.link}/><span class="wide-only">"Copy link"</span>
    </button>
    <menus.Menu>
      view label() { "New trip" <Icon name={icons.chevron_down}/> }
      <menus.MenuItem on.click={replacement.propose(Trip(), :friends)}>
        "Start from scratch"
      </menus.MenuItem>
      <menus.MenuItem on.click={replacement.propose(samples.lisbon(), :debts)}>
        "Sample: a week in Lisbon"
      </menus.MenuItem>
      <menus.MenuItem on.click={replacement.propose(samples.ski_cabin(), :debts)}>
        "Sample: a group that can't settle"
      </menus.MenuItem>
    </menus.Menu>
  </header>
}
