// Which part of the job is open, and what the person is pointing at.
import ../rules/arrow { Arrow, Person }
import ./playback
import ./trips

pub table Part | label: Str {
  friends      | "Friends"
  debts        | "Debts"
  lines        | "Lines"
  settle       | "Settle up"
}

// Its arrows stand out on the board.
pub type Spotlight = person(Person) | arrow(Arrow)

// `at` is the place of a debt that's being changed.
pub type Form = debt(from: Person, to: Person, at: Int?) | bill

pub var form: Form? = none
pub var part = Part.debts
pub var spotlight: Spotlight? = none

pub fn open(next: Part) {
  @part = next
  @spotlight = none
  playback.skip_to_end()
}

pub fn untangle() {
  open(:settle)
  playback.play()
}

pub fn open_form(wanted: Form) { @form = wanted }

pub fn close_form() { @form = none }

// The form and the spotlight could otherwise refer to something that's gone.
task follow_friends {
  restart on trips.trip.friends

  (@form, @spotlight) = (none, none)
}

// A form for a new debt or a bill refers to none of the old debts, so it keeps what's been typed.
task follow_debts {
  restart on trips.trip.entries

  @spotlight = none
  if @form is some(:debt(_, _, some(_))) { @form = none }
}

pub fn point_at(target: Spotlight?) { @spotlight = target }

pub fn Spotlight.shines_on(self, arrow: Arrow) -> Bool {
  match self {
    :person(person) => arrow.touches(person)
    :arrow(chosen) => arrow.goes(chosen.from, chosen.to)
  }
}
