// The sums behind the claims in bill.stet.
part of bill

pub proof fn has_a_cost(shares: [Share], person: Person) {
  claim cost(shares, person) >= 0
  claim (cost(shares, person) > 0) == any share in shares { share.person == person }

  if shares.size > 0 { has_a_cost(shares[..shares.size - 1], person) }
}

// Each sharer owes their share, and the payer is owed them all.
pub proof fn owed_comes_to(payer: Person, shares: [Share], person: Person) {
  claim position(arrows_to_payer(payer, shares), person)
    == (if person == payer { shares.sum(share => share.cents) } else { 0 }) - cost(shares, person)

  if shares.size > 0 { owed_comes_to(payer, shares[..shares.size - 1], person) }
}

pub proof fn owed_by_sharers(payer: Person, shares: [Share]) {
  claim every debt in arrows_to_payer(payer, shares) {
    debt.to == payer and any share in shares { share.person == debt.from }
  }

  claim every share in shares {
    share.person == payer
      or any debt in arrows_to_payer(payer, shares) { debt.from == share.person }
  }
}

pub proof fn owed_without(payer: Person, shares: [Share], leaver: Person) {
  require payer != leaver
  claim arrows_to_payer(payer, shares.filter(share => share.person != leaver))
    == arrows_to_payer(payer, shares).filter(debt => not debt.touches(leaver))

  if shares.size > 0 { owed_without(payer, shares[..shares.size - 1], leaver) }
}

proof fn others_add_up(shares: [Share], leaver: Person) {
  claim shares.filter(share => share.person != leaver).sum(share => share.cents)
    == shares.sum(share => share.cents) - cost(shares, leaver)
}

// Amounts that add up to the total are their own shares.
proof fn amounts_are_fair(terms: Terms, shares: [Share]) {
  require shares.all_distinct(share => share.person)
  require terms.total == shares.sum(share => share.cents)
  require terms.sharers == shares.map(share => Sharer { person: share.person, weight: share.cents })
  claim whole_of(weights_of(terms)) == terms.total
  claim are_fair(terms.total, weights_of(terms), costs(terms, shares))
  claim favor_largest_fractions(terms.total, weights_of(terms), costs(terms, shares))
}
