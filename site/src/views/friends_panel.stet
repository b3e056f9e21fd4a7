// Who came, and what the trip is called.
import icons { Icon }
import widgets/toasts
import ../rules/money { Currency }
import ../rules/removal
import ../rules/trip { Friend }
import ../rules/wording
import ../state/settlement
import ../state/trips

pub view FriendsPanel() {
  <section>
    <h2>"Who came?"</h2>
    <NewFriend/>
    <ul class="rows" tabindex="-1">
      for friend in trips.trip.friends { <FriendRow friend={friend}/> }
    </ul>
  </section>
  <section class="details">
    <label>
      "Trip name"
      <input
        maxlength="60"
        value={trips.trip.title}
        on.change={trips.change(it => it.title = value.trim())}
      />
    </label>
    <label>
      "Currency"
      <select value={trips.trip.currency} on.change={trips.change(it => it.currency = value)}>
        for currency in Currency.all { <option value={currency.name}>{currency.label}</option> }
      </select>
    </label>
  </section>
}

view NewFriend() {
  var name = ""
  var problem = ""

  fn add() {
    trips.change(it => it.add_friend(@name)) catch refusal {
      @problem = refusal.message
      return
    }

    (@name, @problem) = ("", "")
    Window.focus("new-friend")
  }

  <form class="new-friend" on.submit={add()}>
    <input
      id="new-friend"
      aria-label="New friend's name"
      placeholder="A friend's name"
      maxlength="24"
      autocomplete="off"
      value={edit @name}
      on.input={@problem = ""}
    />
    <button>"Add friend"</button>
  </form>
  if not @problem.is_empty() { <p class="problem" role="alert">{@problem}</p> }
}

view FriendRow(friend: Friend) {
  fn rename(name: Str) {
    trips.change(it => it.rename(friend.id, name)) catch refusal {
      toasts.show(refusal.message, kind: :warning)
    }
  }

  <li class="friend person-{friend.id}">
    <span class="swatch"></span>
    <input
      aria-label="Rename {friend.name}"
      maxlength="24"
      value={friend.name}
      on.change={rename(value)}
    />
    <span class="standing">{wording.standing(trips.trip, friend.id)}</span>
    <button class="ghost icon" aria-label="Remove {friend.name}" on.click={remove(friend)}>
      <Icon name={icons.x}/>
    </button>
  </li>
}

action remove(friend: Friend) {
  skip if running

  {
    if removal.preview(trips.trip, settlement.plan, friend.id) is some(preview) {
      question = "Remove {friend.name}?"
      detail = wording.removal_warning(trips.trip, preview)
      if not await trips.may_erase(question, detail, "Remove", "nobody was removed") { return }
    }

    trips.change(it => it.remove_friend(friend.id))
  } catch refusal {
    reason = wording.removal_refusal(trips.trip, friend.id, refusal)
    toasts.show(reason, kind: :warning, duration: 10s)
  }
}
