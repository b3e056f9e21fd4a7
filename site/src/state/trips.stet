// The trip that's open, which is saved in the browser at each change.
import storage
import extra/undo
import ../rules/arrow { Person }
import ../rules/samples
import ../rules/trip { Trip }

// Undoing past another tab's change would erase that tab's work.
live saved = storage.slot("trip", samples.lisbon(), on.outside_change: @history.clear())

pub var history = undo.History<Trip>.new(max_steps: 200)

pub live trip = @saved.value
pub live is_unreadable = @saved.is_unreadable
pub live debts = @trip.arrows()
pub live lines = @trip.lines

pub live is_sample = @trip == samples.lisbon() or @trip == samples.ski_cabin()
pub live has_own_work = not @is_sample and not @trip.friends.is_empty()

pub fn name(person: Person) -> Text { @trip.name(person) }

pub fn money(cents: Int) -> Text { @trip.currency.format(cents) }

// Makes a change as one step that can be undone. If it fails, nothing is changed.
pub fn change<E>(make_change: fn(edit Trip) fails E) fails E {
  var next = copy @trip
  make_change(edit next)
  if next == @trip { return }
  @history.record(@trip)
  @saved.set(next)
}

pub fn open(other: Trip) { change(it => it = other) }

pub fn undo_change() {
  var next = copy @trip
  if @history.undo(edit next) { @saved.set(next) }
}

pub fn redo_change() {
  var next = copy @trip
  if @history.redo(edit next) { @saved.set(next) }
}
