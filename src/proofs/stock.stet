// Why the sharing out misses no way to use the stock.
part of stock

spec fn is_order(order: [Int], shims: [Shim]) -> Bool {
  order.size == shims.size
    and is_permutation(order, range_list(0, shims.size))
    and every kind in order { 0 <= kind < shims.size }
}

// The tables list every height that can be made.

spec fn is_listed(row: [u16], um: Int) -> Bool { 0 <= um < row.size and row[um] != unmade }

spec fn tops_up(row: [u16], base_um: Int, shim: Shim, counts: Int) -> Bool {
  every um in base_um..row.size {
    if (um - base_um) % shim.thickness_um == 0 and (um - base_um) / shim.thickness_um < counts {
      is_listed(row, um)
    }
  }
}

spec fn adds_kind(row: [u16], without: [u16], shim: Shim) -> Bool {
  row.size == without.size and every um in 0..without.size {
    if without[um] != unmade { tops_up(row, um, shim, shim.count + 1) }
  }
}

spec fn is_table(
  fewest: [List<u16>],
  order: [Int],
  shims: [Shim],
  abreast: Abreast,
  from: Int,
) -> Bool {
  0 <= from
    and fewest.size == order.size + 1
    and is_listed(fewest[order.size], 0)
    and every turn in from..order.size {
      0 <= order[turn] < shims.size
        and adds_kind(fewest[turn], fewest[turn + 1], shims[order[turn]].for_each_of(abreast))
    }
}

spec fn are_tables(tables: [Table], order: [Int], shims: [Shim]) -> Bool {
  tables.size == max_abreast
    and every at in 0..max_abreast { is_table(tables[at], order, shims, at + 1, 0) }
}

// The table for that many stacks abreast has this height, unless it doesn't go so high.
spec fn is_known(stock: Stock, turn: Int, abreast: Abreast, um: Int) -> Bool {
  0 <= turn <= stock.order.size
    and (um >= stock.fewest[abreast - 1][turn].size
      or is_listed(stock.fewest[abreast - 1][turn], um))
}

// How many shims a stack has of the kind whose turn it is.
spec fn count_in(stock: Stock, turn: Int, stack: Stack) -> Int {
  claim result >= 0

  if 0 <= turn < stock.order.size { stack.get(stock.order[turn]) else 0 } else { 0 }
}

// The same for all of a pile's stacks.
spec fn plates_in(stock: Stock, turn: Int, pile: Pile) -> Int {
  claim result >= 0

  pile.abreast * count_in(stock, turn, pile.stack)
}

spec fn shim_at(stock: Stock, turn: Int) -> Shim {
  if 0 <= turn < stock.order.size {
    stock.shims[stock.order[turn]]
  } else {
    Shim { thickness_um: 1, count: 0 }
  }
}

// The part of a stack's height that comes from the kinds in `order[turn..]`.
spec fn rest_um(stock: Stock, turn: Int, stack: Stack) -> Int {
  decreases stock.order.size - turn
  claim result >= 0

  if turn >= stock.order.size { return 0 }
  count_in(stock, turn, stack) * shim_at(stock, turn).thickness_um + rest_um(stock, turn + 1, stack)
}

spec fn gives(stock: Stock, turn: Int, pile: Pile, lift: Lift) -> Bool {
  rest_um(stock, turn, pile.stack) == lift.um and pile.abreast == lift.abreast
}

spec fn left_um(stock: Stock, turn: Int, set: Abreast) -> Int {
  if 0 <= turn <= stock.order.size {
    stock.order[turn..].sum(
      kind => stock.shims[kind].thickness_um * (stock.shims[kind].count / set)
    )
  } else {
    0
  }
}

spec fn are_within_counts(stock: Stock, piles: [Pile]) -> Bool {
  every turn in 0..stock.order.size {
    piles.sum(pile => plates_in(stock, turn, pile)) <= shim_at(stock, turn).count
  }
}

spec fn finishes(stock: Stock, turn: Int, missing: [Lift], piles: [Pile]) -> Bool {
  are_within_counts(stock, piles)
    and piles.size == missing.size
    and every i, pile in piles { gives(stock, turn, pile, missing[i]) }
}

spec fn is_dead_end(stock: Stock, turn: Int, missing: [Lift]) -> Bool {
  every piles: List<Pile> { not finishes(stock, turn, missing, piles) }
}

proof fn rest_is_sum(stock: Stock, turn: Int, stack: Stack) {
  require 0 <= turn <= stock.order.size
  decreases stock.order.size - turn
  claim rest_um(stock, turn, stack)
    == stock.order[turn..].sum(kind => (stack.get(kind) else 0) * stock.shims[kind].thickness_um)

  if turn < stock.order.size { rest_is_sum(stock, turn + 1, stack) }
}

proof fn rest_is_thickness(stock: Stock, stack: Stack) {
  claim rest_um(stock, 0, stack) == thickness_um(stock.shims, stack)

  rest_is_sum(stock, 0, stack)
  permutation_sum(stock.order, range_list(0, stock.shims.size), kind => {
    (stack.get(kind) else 0) * (stock.shims.get(kind)?.thickness_um else 0)
  })
}

proof fn makes_finishes(stock: Stock, lifts: [Lift], piles: [Pile]) {
  require makes(stock.shims, piles, lifts)
  claim finishes(stock, 0, lifts, piles)

  prove every pile in piles {
    rest_um(stock, 0, pile.stack) == thickness_um(stock.shims, pile.stack)
  } by {
    rest_is_thickness(stock, pile.stack)
  }
}

proof fn made_is_finished(stock: Stock, lifts: [Lift]) {
  claim if can_be_made(stock.shims, lifts) { not is_dead_end(stock, 0, lifts) }

  prove every piles: List<Pile> {
    if makes(stock.shims, piles, lifts) { finishes(stock, 0, lifts, piles) }
  } by {
    makes_finishes(stock, lifts, piles)
  }
}

proof fn zero_is_listed(stock: Stock, abreast: Abreast, turn: Int) {
  require 0 <= turn <= stock.order.size
  decreases stock.order.size - turn
  claim is_listed(stock.fewest[abreast - 1][turn], 0)

  if turn < stock.order.size { zero_is_listed(stock, abreast, turn + 1) }
}

proof fn rest_is_listed(stock: Stock, turn: Int, piles: [Pile], i: Int) {
  require 0 <= turn <= stock.order.size, 0 <= i < piles.size, are_within_counts(stock, piles)
  decreases stock.order.size - turn

  spec abreast = piles[i].abreast
  claim is_known(stock, turn, abreast, rest_um(stock, turn, piles[i].stack))

  if turn < stock.order.size {
    rest_is_listed(stock, turn + 1, piles, i)
    spec shim = shim_at(stock, turn).for_each_of(abreast)
    prove count_in(stock, turn, piles[i].stack) <= shim.count
  }
}

proof fn every_height_is_listed(stock: Stock) {
  claim every lifts: List<Lift> {
    if can_be_made(stock.shims, lifts) {
      every lift in lifts { is_known(stock, 0, lift.abreast, lift.um) }
    }
  } by {
    prove every piles: List<Pile> {
      if makes(stock.shims, piles, lifts) {
        every lift in lifts { is_known(stock, 0, lift.abreast, lift.um) }
      }
    } by {
      makes_finishes(stock, lifts, piles)
      prove every i, lift in lifts { is_known(stock, 0, lift.abreast, lift.um) } by {
        rest_is_listed(stock, 0, piles, i)
      }
    }
  }
}

// No use of the stock takes more whole sets than the stock has.

pub spec fn bulk_um(lifts: [Lift], set: Abreast) -> Int {
  lifts.sum(lift => lift.abreast / set * lift.um)
}

spec fn rests_um(stock: Stock, turn: Int, piles: [Pile], set: Abreast) -> Int {
  piles.sum(pile => pile.abreast / set * rest_um(stock, turn, pile.stack))
}

spec fn sets_in(stock: Stock, turn: Int, piles: [Pile], set: Abreast) -> Int {
  piles.sum(pile => pile.abreast / set * count_in(stock, turn, pile.stack))
}

proof fn sets_are_within_plates(stock: Stock, turn: Int, piles: [Pile], set: Abreast) {
  claim sets_in(stock, turn, piles, set) * set <= piles.sum(pile => plates_in(stock, turn, pile))
}

proof fn rests_are_within_total(stock: Stock, turn: Int, piles: [Pile], set: Abreast) {
  require 0 <= turn <= stock.order.size, are_within_counts(stock, piles)
  decreases stock.order.size - turn
  claim rests_um(stock, turn, piles, set) <= left_um(stock, turn, set)

  if turn < stock.order.size {
    rests_are_within_total(stock, turn + 1, piles, set)
    rests_split(stock, turn, piles, set)
    sets_are_within_plates(stock, turn, piles, set)
    prove sets_in(stock, turn, piles, set) <= shim_at(stock, turn).count / set
  }
}

proof fn rests_split(stock: Stock, turn: Int, piles: [Pile], set: Abreast) {
  require 0 <= turn < stock.order.size
  claim rests_um(stock, turn, piles, set)
    == sets_in(stock, turn, piles, set) * shim_at(stock, turn).thickness_um
      + rests_um(stock, turn + 1, piles, set)
}

proof fn too_much_is_dead_end(stock: Stock, turn: Int, missing: [Lift], set: Abreast) {
  require 0 <= turn <= stock.order.size
  claim if bulk_um(missing, set) > left_um(stock, turn, set) { is_dead_end(stock, turn, missing) }

  prove every piles: List<Pile> {
    if finishes(stock, turn, missing, piles) { bulk_um(missing, set) <= left_um(stock, turn, set) }
  } by {
    rests_are_within_total(stock, turn, piles, set)
  }
}

proof fn every_use_is_within_total(stock: Stock, set: Abreast) {
  claim every lifts: List<Lift> {
    if can_be_made(stock.shims, lifts) { bulk_um(lifts, set) <= left_um(stock, 0, set) }
  } by {
    made_is_finished(stock, lifts)
    too_much_is_dead_end(stock, 0, lifts, set)
  }
}

// It doesn't matter which pad is missing which lift, since they can trade piles.

spec fn rest_of(stock: Stock, turn: Int, pile: Pile) -> (Int, Int) {
  (rest_um(stock, turn, pile.stack), pile.abreast)
}

spec fn traded(stock: Stock, turn: Int, piles: [Pile], wanted: [(Int, Int)]) -> List<Pile> {
  decreases wanted.size

  last = wanted.last() else return []
  at = piles.find_where(pile => rest_of(stock, turn, pile) == last) else return []
  traded(stock, turn, piles.without(at), wanted[..wanted.size - 1]) + [piles[at]]
}

proof fn trade(stock: Stock, turn: Int, piles: [Pile], wanted: [(Int, Int)]) {
  require is_permutation(piles.map(pile => rest_of(stock, turn, pile)), wanted)
  decreases wanted.size

  spec after = traded(stock, turn, piles, wanted)
  claim is_permutation(after, piles)
  claim after.size == wanted.size
    and every i, pile in after { rest_of(stock, turn, pile) == wanted[i] }

  spec rests = piles.map(pile => rest_of(stock, turn, pile))
  permutation_size(rests, wanted)
  permutation_has_same_items(rests, wanted)
  if wanted.last() is some(last)
      and piles.find_where(pile => rest_of(stock, turn, pile) == last) is some(at) {
    prove piles.without(at).map(pile => rest_of(stock, turn, pile)) == rests.without(at)
    prove is_permutation(rests.without(at), wanted[..wanted.size - 1])
    trade(stock, turn, piles.without(at), wanted[..wanted.size - 1])
  }
}

spec fn pair_of(lift: Lift) -> (Int, Int) { (lift.um, lift.abreast) }

proof fn order_is_ignored(stock: Stock, turn: Int, a: [Lift], b: [Lift]) {
  require is_permutation(a, b)
  claim if is_dead_end(stock, turn, b) { is_dead_end(stock, turn, a) }

  permutation_map(a, b, lift => pair_of(lift))
  prove every piles: List<Pile> {
    if finishes(stock, turn, a, piles) { not is_dead_end(stock, turn, b) }
  } by {
    prove a.map(lift => pair_of(lift)) == piles.map(pile => rest_of(stock, turn, pile))
    trade(stock, turn, piles, b.map(lift => pair_of(lift)))
  }
}

// An attempt remembers a position before it has tried it. So those of earlier turns may not be dead
// ends, and nor may any once the steps have run out.
spec fn Attempt.knows_dead_ends(self, stock: Stock, from: Int) -> Bool {
  @steps <= 0 or every end in @dead_ends { end.0 < from or is_dead_end(stock, end.0, end.1) }
}

spec fn Attempt.has_backed_out(self, before: Attempt, stock: Stock) -> Bool {
  @steps <= before.steps
    and @missing == before.missing
    and (@steps <= 0 or every end in @dead_ends {
      before.dead_ends.has(end) or is_dead_end(stock, end.0, end.1)
    })
}

// Every count of one kind is tried for each pad in turn.

spec fn least_of(counts: [Count]) -> Int { counts.min() else 0 }

// How many of one kind the pads before `end` take with their least options.
spec fn least_plates(options: [List<Count>], missing: [Lift], end: Int) -> Int {
  decreases end

  if not (0 < end <= options.size == missing.size) { return 0 }
  least_plates(options, missing, end - 1) + missing[end - 1].abreast * least_of(options[end - 1])
}

spec fn has_every_count(stock: Stock, turn: Int, lift: Lift, counts: [Count]) -> Bool {
  0 <= turn < stock.order.size
    and lift.um < stock.fewest[lift.abreast - 1][turn + 1].size
    and every count: Count {
      if count <= shim_at(stock, turn).for_each_of(lift.abreast).count
          and is_listed(
            stock.fewest[lift.abreast - 1][turn + 1],
            lift.um - count * shim_at(stock, turn).thickness_um,
          ) {
        counts.has(count)
      }
    }
}

// How many more of one kind the pads from `pad` on have than their least options.
spec fn excess(stock: Stock, turn: Int, options: [List<Count>], pad: Int, piles: [Pile]) -> Int {
  decreases options.size - pad

  if not (0 <= pad < options.size == piles.size) { return 0 }
  plates_in(stock, turn, piles[pad])
    - piles[pad].abreast * least_of(options[pad])
    + excess(stock, turn, options, pad + 1, piles)
}

// These piles finish an attempt in which the pads before `pad` have had this turn's kind.
spec fn goes_on(
  stock: Stock,
  turn: Int,
  options: [List<Count>],
  pad: Int,
  spare: Int,
  missing: [Lift],
  piles: [Pile],
) -> Bool {
  are_within_counts(stock, piles)
    and piles.size == missing.size == options.size
    and excess(stock, turn, options, pad, piles) <= spare
    and every i, pile in piles {
      gives(stock, if i < pad { turn + 1 } else { turn }, pile, missing[i])
        and any count in options[i] { count == count_in(stock, turn, pile.stack) }
    }
}

proof fn excess_is_sum(
  stock: Stock,
  turn: Int,
  options: [List<Count>],
  pad: Int,
  missing: [Lift],
  piles: [Pile],
) {
  require 0 <= pad <= options.size, options.size == piles.size == missing.size
  require every i, pile in piles {
    pile.abreast == missing[i].abreast
      and any count in options[i] { count == count_in(stock, turn, pile.stack) }
  }

  decreases options.size - pad
  claim 0
    <= excess(stock, turn, options, pad, piles)
    == piles[pad..].sum(pile => plates_in(stock, turn, pile))
      - (least_plates(options, missing, options.size) - least_plates(options, missing, pad))

  if pad < options.size { excess_is_sum(stock, turn, options, pad + 1, missing, piles) }
}

proof fn options_cover(stock: Stock, turn: Int, options: [List<Count>], missing: [Lift]) {
  require 0 <= turn < stock.order.size, options.size == missing.size
  require every i, counts in options { has_every_count(stock, turn, missing[i], counts) }

  spec spare = shim_at(stock, turn).count - least_plates(options, missing, options.size)
  claim every piles: List<Pile> {
    if finishes(stock, turn, missing, piles) {
      spare >= 0 and goes_on(stock, turn, options, 0, spare, missing, piles)
    }
  } by {
    prove every i, pile in piles {
      any count in options[i] { count == count_in(stock, turn, pile.stack) }
    } by {
      rest_is_listed(stock, turn + 1, piles, i)
      prove count_in(stock, turn, pile.stack)
        <= shim_at(stock, turn).for_each_of(pile.abreast).count
    }

    excess_is_sum(stock, turn, options, 0, missing, piles)
  }
}

proof fn next_pad(
  stock: Stock,
  turn: Int,
  options: [List<Count>],
  pad: Int,
  spare: Int,
  missing: [Lift],
  count: Count,
) {
  require 0 <= turn < stock.order.size, 0 <= pad < options.size == missing.size

  spec left = spare - missing[pad].abreast * (count - least_of(options[pad]))
  spec after_um = missing[pad].um - count * shim_at(stock, turn).thickness_um
  claim every piles: List<Pile> {
    if goes_on(stock, turn, options, pad, spare, missing, piles)
        and count_in(stock, turn, piles[pad].stack) == count {
      left >= 0
        and after_um >= 0
        and goes_on(
          stock,
          turn,
          options,
          pad + 1,
          left,
          missing.with_item_at(pad, Lift { ..missing[pad], um: after_um }),
          piles,
        )
    }
  }
}

// Lifts that can be made still can if some of the pads go without.
pub proof fn some_can_be_made(shims: [Shim], all: [Lift], fewer: [Lift]) {
  require fewer.size == all.size,
    every i, lift in fewer {
      lift.abreast == all[i].abreast and (lift.um == 0 or lift.um == all[i].um)
    }

  claim if can_be_made(shims, all) { can_be_made(shims, fewer) }

  prove every piles: List<Pile> {
    if makes(shims, piles, all) { can_be_made(shims, fewer) }
  } by {
    spec kept = emptied(piles, fewer)
    prove every kind, shim in shims { kept.sum(pile => pile.plates(kind)) <= shim.count }
  }
}

spec fn emptied(piles: [Pile], lifts: [Lift]) -> List<Pile> {
  claim result.size == piles.size
  claim every i, pile in result {
    pile.abreast == piles[i].abreast
      and if lifts.get(i)?.um == 0 { pile.stack.size == 0 } else { pile.stack == piles[i].stack }
  }

  last = piles.last() else return []
  kept = if lifts.get(piles.size - 1)?.um == 0 { Pile { ..last, stack: [] } } else { last }
  emptied(piles[..piles.size - 1], lifts) + [kept]
}
