// Which part of the job is open, and what the person is pointing at.
import ../rules/arrow { Arrow, Person }
import ./playback

pub table Part | label: Str {
  friends      | "Friends"
  debts        | "Debts"
  settle       | "Settle up"
}

// Its arrows stand out on the board.
pub type Spotlight = person(Person) | arrow(Arrow)

pub var part = Part.debts
pub var spotlight: Spotlight? = none

pub fn open(next: Part) {
  @part = next
  @spotlight = none
  playback.skip_to_end()
}

pub fn untangle() {
  open(:settle)
  playback.play()
}

pub fn point_at(target: Spotlight?) { @spotlight = target }

pub fn Spotlight.shines_on(self, arrow: Arrow) -> Bool {
  match self {
    :person(person) => arrow.touches(person)
    :arrow(chosen) => arrow.goes(chosen.from, chosen.to)
  }
}
