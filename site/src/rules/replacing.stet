// The payments that are lost when one trip replaces another.
part of trip

// A payment as two trips can compare it. A friend's number means nothing on another trip.
data Handover { payer: Text, payee: Text, cents: Int }

// The repayments and ticks that the other trip lacks, as arrows from whoever paid.
pub fn Trip.forgotten_by(self, other: Trip) -> List<Arrow> {
  claim every wanted: Handover {
    result.count(made => @handover(made) == wanted)
      == max(times_made(self, wanted) - times_made(other, wanted), 0)
  }

  var unmatched = Map<Handover, Int>(), forgotten = List<Arrow>()
  (mine, theirs) = (@payments_made(), other.payments_made())
  for at, made in theirs {
    invariant every wanted: Handover {
      (unmatched.get(wanted) else 0) == theirs[..at].count(it => other.handover(it) == wanted)
    }

    unmatched.get_or_insert(other.handover(made), 0) += 1
  }

  for at, made in mine {
    invariant every wanted: Handover {
      excess = mine[..at].count(it => @handover(it) == wanted) - times_made(other, wanted)
      forgotten.count(it => @handover(it) == wanted) == max(excess, 0)
        and (unmatched.get(wanted) else 0) == max(-excess, 0)
    }

    edit left = unmatched.get_or_insert(@handover(made), 0)
    if left > 0 { left -= 1 } else { forgotten.push(made) }
  }

  forgotten
}

// A tick and a repayment count alike.
spec fn times_made(trip: Trip, wanted: Handover) -> Int {
  trip.paid.count(made => trip.handover(made) == wanted) + trip.entries.count(entry => {
    entry is :repayment(repayment) and trip.handover(repayment.payment) == wanted
  })
}

fn Trip.payments_made(self) -> List<Arrow> {
  claim every wanted: Handover {
    result.count(made => @handover(made) == wanted) == times_made(self, wanted)
  }

  repaid = @entries.filter_map(entry => {
    :repayment(repayment) = entry else return none
    some(repayment.payment)
  })

  repaid + @paid
}

fn Trip.handover(self, made: Arrow) -> Handover {
  Handover {
    payer: appearance(@name(made.from)),
    payee: appearance(@name(made.to)),
    cents: made.cents,
  }
}
