// Adds a bill, or changes one.
import widgets/dialog
import ../rules/arrow { Person, everyone, total }
import ../rules/bill { Note, Parts, Sharer, Terms, Way, bill_for }
import ../rules/money { Amount, Cents, amount_of }
import ../state/desk
import ../state/trips
import ./fields { AmountField, DeleteButton, FormButtons, NoteField, PersonField }
import ./name { Name }

// `at` is the bill's place in the trip, or none for a new one.
pub view BillForm(at: Int?) {
  var payer = existing(at)?.payer else trips.trip.friends[0].id
  var amount = amount_of(existing(at)?.total else 0)
  var note: Text = existing(at)?.note else ""
  var way = existing(at)?.way else Way.evenly
  var is_spread = existing(at)?.is_spread else false
  var ticked = Set.of(existing(at)?.people() else trips.trip.people())

  // Each way keeps its own figures, so nothing is lost by trying another.
  var parts = everyone().map(person => Parts.of(saved_weight(at, :by_parts, person) else 1))
  var amounts = everyone().map(person => amount_of(saved_weight(at, :by_amounts, person) else 0))

  live weights: List<Cents?> = match @way {
    :evenly => everyone().map(_ => some(1))
    :by_parts => @parts.map(typed => Cents.of(try typed))
    :by_amounts => @amounts.map(typed => Cents.of(try typed?.units))
  }

  live sharers = trips.trip.people_from(@payer)
    .filter(person => @ticked.has(person))
    .filter_map(person => some(Sharer { person, weight: try @weights[person] }))
  live terms: Terms? = if @amount is some(typed) and Note.of(@note.trim()) is some(trimmed) {
    Terms {
      note: trimmed,
      payer: @payer,
      total: typed.units,
      way: @way,
      is_spread: @is_spread and @way == :by_amounts,
      sharers: @sharers,
    }
  } else {
    none
  }

  live is_filled_in = @sharers.size == @ticked.size
  live bill = if @is_filled_in and @terms is some(terms) { bill_for(terms) } else { none }
  live refusal: Text? = if @ticked.all(person => person == @payer) {
    "Tick someone other than {trips.name(@payer)}."
  } else {
    mismatch(@terms)
  }

  <dialog.Dialog class="bill-dialog" aria-labelledby="bill-title" on.close={desk.close_form()}>
    <form on.submit={if @bill is some(bill) { desk.save_form(at, :bill(bill)) }}>
      <div class="fields">
        <h2 id="bill-title">
          if at is none { "Split a bill" } else { "Change this bill" }
        </h2>
        <PersonField label="Who paid" person={edit @payer}/>
        <AmountField amount={edit @amount}/>
        <NoteField note={edit @note}/>
        <fieldset class="sharers">
          <legend>"Shared by"</legend>
          <WayField way={edit @way}/>
          if @way != :evenly {
            <small id="weight-hint" class="hint">{weight_hint(@way)}</small>
          }
          for person in trips.trip.people() {
            <div class="sharer">
              <label>
                <input
                  type="checkbox"
                  checked={@ticked.has(person)}
                  on.change={
                    if checked { @ticked.add(person) } else { @ticked.swap_remove(person) }
                  }
                />
                <Name person={person}/>
              </label>
              if @ticked.has(person) {
                if @way == :by_parts {
                  <PartsField person={person} parts={edit @parts[person]}/>
                }
                if @way == :by_amounts {
                  <OwnAmountField person={person} amount={edit @amounts[person]}/>
                }
                <span class="amount">
                  if @bill is some(bill) {
                    {trips.money(bill.share_of(person))}
                  } else if @way == :by_amounts
                      and not @is_spread
                      and @weights[person] is some(cents) {
                    {trips.money(cents)}
                  } else {
                    "–"
                  }
                </span>
              }
            </div>
          }
        </fieldset>
        if @way == :by_amounts {
          <label><input type="checkbox" checked={edit @is_spread}/>"Spread the difference"</label>
        }
      </div>
      if @refusal is some(refusal) {
        <p class="problem" role="alert">{refusal}</p>
      } else if @bill is some(bill) {
        <p class="hint" role="status">
          "The others will owe {trips.name(@payer)} {trips.money(total(bill.arrows()))} for this."
        </p>
      } else {
        <p class="hint" role="status">
          if @is_filled_in {
            "Enter the amount to see the shares."
          } else {
            "Fill in each sharer, or untick them."
          }
        </p>
      }
      <FormButtons can_save={@refusal is none}>
        if at is some(place) { <DeleteButton at={place}/> }
      </FormButtons>
    </form>
  </dialog.Dialog>
}

view WayField(edit way: Way) {
  <div class="segmented ways" role="group" aria-label="How it's shared">
    for choice in Way.all {
      <button type="button" aria-pressed={choice == @way} on.click={@way = choice}>
        {choice.label}
      </button>
    }
  </div>
}

view PartsField(person: Person, edit parts: Parts?) {
  <input
    class="parts"
    aria-label="{trips.name(person)}'s parts"
    aria-describedby="weight-hint"
    inputmode="numeric"
    autocomplete="off"
    required
    value={edit @parts}
  />
}

view OwnAmountField(person: Person, edit amount: Amount?) {
  <input
    class="own-amount"
    aria-label="{trips.name(person)}'s amount"
    aria-describedby="weight-hint"
    inputmode="decimal"
    placeholder="0.00"
    autocomplete="off"
    required
    value={edit @amount}
  />
}

table weight_hint(way: Way) -> Str {
  :by_parts => "Parts, such as nights: a whole number from 1 to 99"
  else      => "What each had. Like 12.50, from 0.01 to 10,000,000"
}

fn mismatch(terms: Terms?) -> Text? {
  match try (try terms).problem() {
    :missing(cents) => "{trips.money(cents)} is missing from the amounts."
    :too_much(cents) => "The amounts come to {trips.money(cents)} too much."
    else => none
  }
}

fn existing(at: Int?) -> Terms? {
  if trips.trip.entries.get(try at) is some(:bill(bill)) { bill.terms } else { none }
}

fn saved_weight(at: Int?, way: Way, person: Person) -> Int? {
  terms = try existing(at)
  if terms.way != way { return none }
  (try terms.sharers.first_where(sharer => sharer.person == person)).weight
}
