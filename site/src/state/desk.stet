// Which part of the job is open, and what the person is pointing at.
import ../rules/arrow { Arrow, Person }
import ../rules/trip { Entry }
import ./playback
import ./settlement
import ./trips

pub table Part | label: Str {
  friends      | "Friends"
  debts        | "Debts"
  lines        | "Lines"
  settle       | "Settle up"
}

// Its arrows stand out on the board.
pub type Spotlight = person(Person) | arrows(List<Arrow>)

// `at` is the place of a debt or a bill that's being changed.
pub type Form = debt(from: Person, to: Person, at: Int?) | bill(at: Int?) | part_paid(Arrow)

pub var form: Form? = none
pub var part = Part.debts
pub var spotlight: Spotlight? = none

pub fn open(next: Part) {
  @part = next
  @spotlight = none
  playback.skip_to_end()
}

pub fn untangle() {
  open(:settle)
  playback.play()
}

pub fn open_form(wanted: Form) { @form = wanted }

pub fn close_form() { @form = none }

pub fn save_form(at: Int?, entry: Entry) {
  trips.change(it => if at is some(place) {
    it.replace_entry(place, entry)
  } else {
    it.add_entry(entry)
  })

  close_form()
}

// The form and the spotlight could otherwise refer to something that's gone.
task follow_friends {
  restart on trips.trip.friends

  (@form, @spotlight) = (none, none)
}

// A form for a new debt or bill refers to none of the old debts, so it keeps what's been typed.
task follow_debts {
  restart on trips.trip.entries

  @spotlight = none
  if @form is some(:debt(_, _, some(_)) | :bill(some(_))) { @form = none }
}

// The payment may have gone, or someone else may just have noted the same money.
task follow_payments {
  restart on settlement.plan.payments, trips.trip.paid

  if @form is some(:part_paid(_)) { @form = none }
}

pub fn point_at(target: Spotlight?) { @spotlight = target }

pub fn Spotlight.shines_on(self, arrow: Arrow) -> Bool {
  match self {
    :person(person) => arrow.touches(person)
    :arrows(chosen) => chosen.any(other => other.goes(arrow.from, arrow.to))
  }
}
