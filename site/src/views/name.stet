import ../rules/arrow { Person }
import ../state/trips

// A person's name, in the color that they have on the board.
pub view Name(person: Person) {
  <b class="name person-{person}">{trips.name(person)}</b>
}
