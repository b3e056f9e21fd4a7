// Adds a bill, or changes one.
import widgets/dialog
import ../rules/arrow { Person, total }
import ../rules/bill { Parts, Way }
import ../rules/bill_draft { BillDraft, Status }
import ../rules/money { Amount }
import ../state/desk
import ../state/trips
import ./fields { AmountField, DeleteButton, FormButtons, NoteField, PersonField }
import ./name { Name }

// `at` is the bill's place in the trip, or none for a new one.
pub view BillForm(at: Int?) {
  live first = first_draft(at)

  // Each field has a var of its own. With one var, pressing the way that's already chosen would
  // count as a change to the page, which clears any text that a field has refused.
  var payer = @first.payer
  var amount = @first.amount
  var note = @first.note
  var way = @first.way
  var is_spread = @first.is_spread
  var chosen = @first.chosen
  var parts = @first.parts
  var amounts = @first.amounts

  live draft = BillDraft {
    payer: @payer,
    amount: @amount,
    note: @note,
    way: @way,
    is_spread: @is_spread,
    chosen: @chosen,
    parts: @parts,
    amounts: @amounts,
  }

  live status = @draft.status(trips.trip)

  <dialog.Dialog class="bill-dialog" aria-labelledby="bill-title" on.close={desk.close_form()}>
    <form on.submit={if @status is :ready(bill) { desk.save_form(at, :bill(bill)) }}>
      <div class="fields">
        <h2 id="bill-title">
          if at is none { "Split a bill" } else { "Change this bill" }
        </h2>
        <PersonField label="Who paid" person={edit @payer}/>
        <AmountField amount={edit @amount}/>
        <NoteField note={edit @note}/>
        <Sharers way={edit @way} is_spread={edit @is_spread}>
          for person in trips.trip.people() {
            <SharerRow
              person={person}
              chosen={edit @chosen}
              share={@draft.share_of(person, @status)}
            >
              if @way == :by_parts {
                <PartsField person={person} parts={edit @parts[person]}/>
              }
              if @way == :by_amounts {
                <OwnAmountField person={person} amount={edit @amounts[person]}/>
              }
            </SharerRow>
          }
        </Sharers>
      </div>
      <StatusLine status={@status} payer={@payer}/>
      <FormButtons can_save={not @status.is_refusal()}>
        if at is some(place) { <DeleteButton at={place}/> }
      </FormButtons>
    </form>
  </dialog.Dialog>
}

fn first_draft(at: Int?) -> BillDraft {
  if at is some(place) and trips.trip.entries.get(place) is some(:bill(bill)) {
    BillDraft.of(bill.terms)
  } else {
    BillDraft.blank(trips.trip)
  }
}

// The children are the sharers' rows.
view Sharers(edit way: Way, edit is_spread: Bool, children: view()) {
  <fieldset class="sharers">
    <legend>"Shared by"</legend>
    <WayField way={edit @way}/>
    if @way != :evenly {
      <small id="weight-hint" class="hint">{weight_hint(@way)}</small>
    }
    children()
  </fieldset>
  if @way == :by_amounts {
    <label><input type="checkbox" checked={edit @is_spread}/>"Spread the difference"</label>
  }
}

// The child is the field for their parts or their amount, if the bill's way has one.
view SharerRow(person: Person, edit chosen: Set<Person>, share: Int?, children: view()) {
  <div class="sharer">
    <label>
      <input
        type="checkbox"
        checked={@chosen.has(person)}
        on.change={if checked { @chosen.add(person) } else { @chosen.swap_remove(person) }}
      />
      <Name person={person}/>
    </label>
    if @chosen.has(person) {
      children()
      <span class="amount">
        if share is some(cents) { {trips.money(cents)} } else { "–" }
      </span>
    }
  </div>
}

view WayField(edit way: Way) {
  <div class="segmented ways" role="group" aria-label="How it's shared">
    for choice in Way.all {
      <button type="button" aria-pressed={choice == @way} on.click={@way = choice}>
        {choice.label}
      </button>
    }
  </div>
}

view PartsField(person: Person, edit parts: Parts?) {
  <input
    class="parts"
    aria-label="{trips.name(person)}'s parts"
    aria-describedby="weight-hint"
    inputmode="numeric"
    autocomplete="off"
    required
    value={edit @parts}
  />
}

view OwnAmountField(person: Person, edit amount: Amount?) {
  <input
    class="own-amount"
    aria-label="{trips.name(person)}'s amount"
    aria-describedby="weight-hint"
    inputmode="decimal"
    placeholder="0.00"
    autocomplete="off"
    required
    value={edit @amount}
  />
}

table weight_hint(way: Way) -> Str {
  :by_parts => "Parts, such as nights: a whole number from 1 to 99"
  else      => "What each had. Like 12.50, from 0.01 to 10,000,000"
}

view StatusLine(status: Status, payer: Person) {
  live sentence = sentence_for(status, trips.name(payer))

  if status.is_refusal() {
    <p class="problem" role="alert">{@sentence}</p>
  } else {
    <p class="hint" role="status">{@sentence}</p>
  }
}

fn sentence_for(status: Status, payer: Str) -> Text {
  match status {
    :nobody_else => "Tick someone other than {payer}."
    :missing(cents) => "{trips.money(cents)} is missing from the amounts."
    :too_much(cents) => "The amounts come to {trips.money(cents)} too much."
    :needs_figures => "Fill in each sharer, or untick them."
    :needs_amount => "Enter the amount to see the shares."
    :ready(bill) => "The others will owe {payer} {trips.money(total(bill.arrows()))} for this."
  }
}
