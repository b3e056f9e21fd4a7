// The trip that's open, which is saved in the browser at each change.
import json
import storage
import extra/undo
import widgets/dialog
import widgets/toasts
import ../rules/arrow { Person }
import ../rules/samples
import ../rules/trip { Trip, mend, parse }

live saved = storage.slot(
  "trip",
  samples.lisbon().written(),
  from_text: parse,
  on.outside_change: follow_other_tab(),
)

// This isn't a live value, since mending would then repeat the search at each tick.
pub var trip = mend(@saved.value)
pub var history = undo.History<Trip>.new(max_steps: 200)

tested claim @trip == mend(@saved.value)

// The slot keeps its value in memory, so only a reload would show that its text can't be read.
tested claim parse(json.encode(@saved.value)) == @saved.value

pub live is_unreadable = @saved.is_unreadable
pub live debts = @trip.arrows()
pub live lines = @trip.lines

pub live is_sample = @trip == samples.lisbon() or @trip == samples.ski_cabin()
pub live has_own_work = not @is_sample and not @trip.friends.is_empty()

pub fn name(person: Person) -> Text { @trip.name(person) }

pub fn money(cents: Int) -> Text { @trip.currency.format(cents) }

// Makes a change as one step that can be undone. If it fails, nothing is changed. Otherwise it
// returns whether anything was.
pub fn change<E>(make_change: fn(edit Trip) fails E) -> ignorable Bool fails E {
  var next = copy @trip
  make_change(edit next)
  if next == @trip { return false }
  if not next.written().is_within_limit() {
    toasts.show("That would take the trip past 500 billion, so nothing changed.", kind: :warning)
    return false
  }

  @history.record(@trip)
  save(next)
  true
}

// Asks before something is erased. A yes only counts for the trip that was asked about, since
// another tab may have replaced it by then. `instead` says what happened in that case.
pub fn may_erase(question: Str, detail: Str, accept: Str, instead: Str) -> Bool {
  asked_about = copy @trip
  if not await dialog.confirm(question, detail, accept: accept, is_destructive: true) {
    return false
  }

  if @trip == asked_about { return true }
  toasts.show("The trip has just changed, so {instead}.", kind: :warning)
  false
}

// A tab that was frozen hasn't heard what other tabs saved meanwhile.
pub fn catch_up() { @saved.read_again() }

pub fn open(other: Trip) { change(it => it = other) }

pub fn undo_change() {
  var next = copy @trip
  if @history.undo(edit next) { save(next) }
}

pub fn redo_change() {
  var next = copy @trip
  if @history.redo(edit next) { save(next) }
}

fn save(next: Trip) {
  @trip = next
  @saved.set(next.written())
}

// Undoing past another tab's change would erase that tab's work.
fn follow_other_tab() {
  @trip = mend(@saved.value)
  @history.clear()
}
