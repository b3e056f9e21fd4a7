// Who is able to pay whom.
import text_search
import widgets/combobox { MultiSelect, Option }
import ../rules/lines { Line, can_pay }
import ../rules/trip { Friend }
import ../state/trips
import ./name { Name }

pub view LinesPanel() {
  live is_complete = trips.trip.possible_lines().all(line => trips.lines.has(line))

  <section>
    <h2>"Who can pay whom?"</h2>
    <p class="hint">
      "Join two people if they'll meet, or if they share a way to pay. A line works in both directions."
    </p>
    <div class="actions">
      <button disabled={@is_complete} on.click={trips.change(it => it.set_all_lines(true))}>
        "Join everyone"
      </button>
      <button
        disabled={trips.lines.is_empty()}
        on.click={trips.change(it => it.set_all_lines(false))}
      >
        "Clear all lines"
      </button>
    </div>
    if trips.trip.friends.size < 2 {
      <p class="empty">"Add at least two friends first."</p>
    } else {
      for friend in trips.trip.friends { <Partners friend={friend}/> }
    }
  </section>
}

view Partners(friend: Friend) {
  var typed = ""

  live others = trips.trip.friends.filter(other => other.id != friend.id)
  live chosen = @others.filter(other => can_pay(trips.lines, friend.id, other.id)).map(as_option)
  live offered = @others.filter(other => text_search.contains(other.name, @typed)).map(as_option)

  fn choose(partners: [Option]) {
    trips.change(it => {
      for other in @others {
        it.set_line(Line(friend.id, other.id), partners.has(as_option(other)))
      }
    })
  }

  <div class="partners">
    <span><Name person={friend.id}/></span>
    <MultiSelect
      aria-label="{friend.name} can pay"
      placeholder="Add…"
      chosen={@chosen}
      options={@offered}
      no_options="Nobody else"
      on.search={@typed = value}
      on.change={choose(value)}
    />
  </div>
}

fn as_option(friend: Friend) -> Option { Option { value: "{friend.id}", label: friend.name } }
