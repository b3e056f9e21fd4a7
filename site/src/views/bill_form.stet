// Adds a bill, or changes one.
import widgets/dialog
import ../rules/arrow { Person, total }
import ../rules/bill { Way }
import ../rules/bill_draft { BillDraft, Status }
import ../state/desk
import ../state/trips
import ./fields { AmountField, DeleteButton, FormButtons, NoteField, PersonField }
import ./name { Name }

// `at` is the bill's place in the trip, or none for a new one.
pub view BillForm(at: Int?) {
  var draft = first_draft(at)

  live status = @draft.status(trips.trip)

  <dialog.Dialog class="bill-dialog" aria-labelledby="bill-title" on.close={desk.close_form()}>
    <form on.submit={if @status is :ready(bill) { desk.save_form(at, :bill(bill)) }}>
      <div class="fields">
        <h2 id="bill-title">
          if at is none { "Split a bill" } else { "Change this bill" }
        </h2>
        <PersonField label="Who paid" person={edit @draft.payer}/>
        <AmountField amount={edit @draft.amount}/>
        <NoteField note={edit @draft.note}/>
        <Sharers draft={edit @draft} status={@status}/>
      </div>
      <StatusLine status={@status} payer={@draft.payer}/>
      <FormButtons can_save={not @status.is_refusal()}>
        if at is some(place) { <DeleteButton at={place}/> }
      </FormButtons>
    </form>
  </dialog.Dialog>
}

fn first_draft(at: Int?) -> BillDraft {
  if at is some(place) and trips.trip.entries.get(place) is some(:bill(bill)) {
    BillDraft.of(bill.terms)
  } else {
    BillDraft.blank(trips.trip)
  }
}

view Sharers(edit draft: BillDraft, status: Status) {
  <fieldset class="sharers">
    <legend>"Shared by"</legend>
    <WayField way={edit @draft.way}/>
    if @draft.way != :evenly {
      <small id="weight-hint" class="hint">{weight_hint(@draft.way)}</small>
    }
    for person in trips.trip.people() {
      <SharerRow person={person} draft={edit @draft} share={@draft.share_of(person, status)}/>
    }
  </fieldset>
  if @draft.way == :by_amounts {
    <label><input type="checkbox" checked={edit @draft.is_spread}/>"Spread the difference"</label>
  }
}

view SharerRow(person: Person, edit draft: BillDraft, share: Int?) {
  live is_sharing = @draft.chosen.has(person)

  <div class="sharer">
    <label>
      <input type="checkbox" checked={@is_sharing} on.change={@draft.choose(person, checked)}/>
      <Name person={person}/>
    </label>
    if @is_sharing {
      <FigureField person={person} draft={edit @draft}/>
      <span class="amount">
        if share is some(cents) { {trips.money(cents)} } else { "–" }
      </span>
    }
  </div>
}

view WayField(edit way: Way) {
  <div class="segmented ways" role="group" aria-label="How it's shared">
    for choice in Way.all {
      <button type="button" aria-pressed={choice == @way} on.click={@way = choice}>
        {choice.label}
      </button>
    }
  </div>
}

// A sharer's parts or amount. An even bill needs neither.
view FigureField(person: Person, edit draft: BillDraft) {
  if @draft.way == :by_parts {
    <input
      class="parts"
      aria-label="{trips.name(person)}'s parts"
      aria-describedby="weight-hint"
      inputmode="numeric"
      autocomplete="off"
      required
      value={edit @draft.parts[person]}
    />
  } else if @draft.way == :by_amounts {
    <input
      class="own-amount"
      aria-label="{trips.name(person)}'s amount"
      aria-describedby="weight-hint"
      inputmode="decimal"
      placeholder="0.00"
      autocomplete="off"
      required
      value={edit @draft.amounts[person]}
    />
  }
}

table weight_hint(way: Way) -> Str {
  :by_parts => "Parts, such as nights: a whole number from 1 to 99"
  else      => "What each had. Like 12.50, from 0.01 to 10,000,000"
}

view StatusLine(status: Status, payer: Person) {
  live sentence = sentence_for(status, trips.name(payer))

  if status.is_refusal() {
    <p class="problem" role="alert">{@sentence}</p>
  } else {
    <p class="hint" role="status">{@sentence}</p>
  }
}

fn sentence_for(status: Status, payer: Str) -> Text {
  match status {
    :nobody_else => "Tick someone other than {payer}."
    :missing(cents) => "{trips.money(cents)} is missing from the amounts."
    :too_much(cents) => "The amounts come to {trips.money(cents)} too much."
    :needs_figures => "Fill in each sharer, or untick them."
    :needs_amount => "Enter the amount to see the shares."
    :ready(bill) => "The others will owe {payer} {trips.money(total(bill.arrows()))} for this."
  }
}
