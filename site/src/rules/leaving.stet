// Removing a friend, without changing what the others owe.
part of trip

// The friend is still owed `cents`, which is negative if they owe it.
pub data NotSquare { cents: Int }

// Their debts, payments and lines go with them, and new debts between the others take their place.
pub fn Trip.remove_friend(edit self, leaver: Person) {
  claim succeeds == (outstanding(old self, leaver) == 0)
  claim if fails NotSquare { cents } {
    cents == outstanding(old self, leaver) and identical(self, old self)
  }

  claim if succeeds {
    @friends == (old @friends).filter(friend => friend.id != leaver)
      and @lines == (old @lines).filter(line => not line.touches(leaver))
      and begins_with(@debts, (old @debts).filter(debt => not debt.arrow.touches(leaver)))
  }

  claim if not (old self).involves(leaver) { has_same_plan(self, old self) }

  due = net(@arrows(), leaver) - net(@paid, leaver)
  if due != 0 { fail NotSquare { cents: due } }
  if not @involves(leaver) { return @friends.retain(friend => friend.id != leaver) }

  carried = @carried_over(leaver)
  @record_payments()
  @debts.retain(debt => not debt.arrow.touches(leaver))
  @debts.append(carried)
  @lines.retain(line => not line.touches(leaver))
  @friends.retain(friend => friend.id != leaver)
}

fn Trip.involves(self, person: Person) -> Bool {
  @debts.any(debt => debt.arrow.touches(person))
    or @lines.any(line => line.touches(person))
    or @paid.any(made => made.touches(person))
}

// What a square friend's debts and payments come to, as debts between the others.
pub fn Trip.carried_over(self, leaver: Person) -> List<Debt> {
  debts = @arrows().filter(arrow => arrow.touches(leaver))
  paid = @paid.filter(made => made.touches(leaver))
  note = "Carried over when {@name(leaver)} left"
  in_typable_parts(unpaid_debts(debts, paid)).map(arrow => Debt { arrow, note })
}

// A debt's form can only save an amount that may be typed, so a larger one is cut up.
fn in_typable_parts(arrows: [Arrow]) -> List<Arrow> {
  claim every piece in result { amount_of(piece.cents) is not none }

  var pieces = List<Arrow>()
  for arrow in arrows {
    var left = arrow.cents
    while left > 0 {
      cents = min(left, most_typed_cents)
      pieces.push(Arrow(arrow.from, arrow.to, cents))
      left -= cents
    }
  }

  pieces
}
