// Why adding up the pads' piles counts every stack under every bearing and foot.
part of choice

spec fn are_bearing_piles(piles: [Pile], limits: [Limits], counts: [Stack]) -> Bool {
  piles.size == limits.size == counts.size and every i, pile in piles {
    pile.abreast == limits[i].abreast and pile.stack == counts[i]
  }
}

spec fn are_foot_piles(piles: [Pile], limits: [BodyLimits], counts: [[Stack; 2]]) -> Bool {
  piles.size == 2 * limits.size and limits.size == counts.size and every b, pair in counts {
    piles[2 * b].abreast == piles[2 * b + 1].abreast == limits[b].abreast
      and piles[2 * b].stack == pair[0]
      and piles[2 * b + 1].stack == pair[1]
  }
}

proof fn bearings_add_up(piles: [Pile], limits: [Limits], counts: [Stack], kind: Int) {
  require are_bearing_piles(piles, limits, counts)
  claim piles.sum(pile => pile.plates(kind)) == plates_under_bearings(limits, counts, kind)
}

proof fn feet_add_up(piles: [Pile], limits: [BodyLimits], counts: [[Stack; 2]], kind: Int) {
  require are_foot_piles(piles, limits, counts)
  decreases limits.size
  claim piles.sum(pile => pile.plates(kind)) == plates_under_feet(limits, counts, kind)

  if limits.size > 0 {
    spec last = limits.size - 1
    feet_add_up(piles[..2 * last], limits[..last], counts[..last], kind)
    prove piles.sum(pile => pile.plates(kind))
      == piles[..2 * last].sum(pile => pile.plates(kind))
        + piles[2 * last].plates(kind)
        + piles[2 * last + 1].plates(kind)
  }
}

proof fn piles_add_up(
  goal: Goal,
  piles: [Pile],
  bearings: [Stack],
  feet: [[Stack; 2]],
  totals: [Int],
) {
  require goal.limits.size <= piles.size
  require are_bearing_piles(piles[..goal.limits.size], goal.limits, bearings)
  require are_foot_piles(piles[goal.limits.size..], goal.body_limits, feet)
  require every kind, total in totals { total == piles.sum(pile => pile.plates(kind)) }
  claim every kind, total in totals {
    total
      == plates_under_bearings(goal.limits, bearings, kind)
        + plates_under_feet(goal.body_limits, feet, kind)
  } by {
    bearings_add_up(piles[..goal.limits.size], goal.limits, bearings, kind)
    feet_add_up(piles[goal.limits.size..], goal.body_limits, feet, kind)
  }
}
