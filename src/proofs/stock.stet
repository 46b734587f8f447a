// Why the sharing out misses no way to use the stock.
part of stock

spec fn is_order(order: [Int], shims: [Shim]) -> Bool {
  order.size == shims.size
    and is_permutation(order, range_list(0, shims.size))
    and every kind in order { 0 <= kind < shims.size }
}

// The table lists every height that can be made.

spec fn is_listed(row: [u16?], um: Int) -> Bool { 0 <= um < row.size and row[um] is not none }

spec fn tops_up(row: [u16?], base_um: Int, shim: Shim, counts: Int) -> Bool {
  every um in base_um..row.size {
    if (um - base_um) % shim.thickness_um == 0 and (um - base_um) / shim.thickness_um < counts {
      is_listed(row, um)
    }
  }
}

spec fn adds_kind(row: [u16?], without: [u16?], shim: Shim) -> Bool {
  row.size == without.size and every um in 0..without.size {
    if without[um] is not none { tops_up(row, um, shim, shim.count + 1) }
  }
}

spec fn is_table(fewest: [List<u16?>], order: [Int], shims: [Shim], from: Int) -> Bool {
  0 <= from
    and fewest.size == order.size + 1
    and is_listed(fewest[order.size], 0)
    and every turn in from..order.size {
      0 <= order[turn] < shims.size
        and adds_kind(fewest[turn], fewest[turn + 1], shims[order[turn]])
    }
}

// How many shims a stack has of the kind whose turn it is.
spec fn count_in(stock: Stock, turn: Int, stack: Stack) -> Int {
  claim result >= 0

  if 0 <= turn < stock.order.size { stack.get(stock.order[turn]) else 0 } else { 0 }
}

spec fn shim_at(stock: Stock, turn: Int) -> Shim {
  if 0 <= turn < stock.order.size {
    stock.shims[stock.order[turn]]
  } else {
    Shim { thickness_um: 1, count: 0 }
  }
}

// The part of a stack's height that comes from the kinds in `order[turn..]`.
spec fn rest_um(stock: Stock, turn: Int, stack: Stack) -> Int {
  decreases stock.order.size - turn
  claim result >= 0

  if turn >= stock.order.size { return 0 }
  count_in(stock, turn, stack) * shim_at(stock, turn).thickness_um + rest_um(stock, turn + 1, stack)
}

spec fn left_um(stock: Stock, turn: Int) -> Int {
  if 0 <= turn <= stock.order.size {
    stock.order[turn..].sum(kind => stock.shims[kind].thickness_um * stock.shims[kind].count)
  } else {
    0
  }
}

spec fn are_within_counts(stock: Stock, stacks: [Stack]) -> Bool {
  every turn in 0..stock.order.size {
    stacks.sum(stack => count_in(stock, turn, stack)) <= shim_at(stock, turn).count
  }
}

spec fn finishes(stock: Stock, turn: Int, missing_um: [Int], stacks: [Stack]) -> Bool {
  are_within_counts(stock, stacks)
    and stacks.size == missing_um.size
    and every i, stack in stacks { rest_um(stock, turn, stack) == missing_um[i] }
}

spec fn is_dead_end(stock: Stock, turn: Int, missing_um: [Int]) -> Bool {
  every stacks: List<Stack> { not finishes(stock, turn, missing_um, stacks) }
}

proof fn rest_is_sum(stock: Stock, turn: Int, stack: Stack) {
  require 0 <= turn <= stock.order.size
  decreases stock.order.size - turn
  claim rest_um(stock, turn, stack)
    == stock.order[turn..].sum(kind => (stack.get(kind) else 0) * stock.shims[kind].thickness_um)

  if turn < stock.order.size { rest_is_sum(stock, turn + 1, stack) }
}

proof fn rest_is_thickness(stock: Stock, stack: Stack) {
  claim rest_um(stock, 0, stack) == thickness_um(stock.shims, stack)

  rest_is_sum(stock, 0, stack)
  permutation_sum(stock.order, range_list(0, stock.shims.size), kind => {
    (stack.get(kind) else 0) * (stock.shims.get(kind)?.thickness_um else 0)
  })
}

proof fn makes_finishes(stock: Stock, heights_um: [Int], stacks: [Stack]) {
  require makes(stock.shims, stacks, heights_um)
  claim finishes(stock, 0, heights_um, stacks)

  prove every stack in stacks { rest_um(stock, 0, stack) == thickness_um(stock.shims, stack) } by {
    rest_is_thickness(stock, stack)
  }
}

proof fn made_is_finished(stock: Stock, heights_um: [Int]) {
  claim if can_be_made(stock.shims, heights_um) { not is_dead_end(stock, 0, heights_um) }

  prove every stacks: List<Stack> {
    if makes(stock.shims, stacks, heights_um) { finishes(stock, 0, heights_um, stacks) }
  } by {
    makes_finishes(stock, heights_um, stacks)
  }
}

proof fn zero_is_listed(stock: Stock, turn: Int) {
  require 0 <= turn <= stock.order.size
  decreases stock.order.size - turn
  claim is_listed(stock.fewest[turn], 0)

  if turn < stock.order.size { zero_is_listed(stock, turn + 1) }
}

proof fn rest_is_listed(stock: Stock, turn: Int, stacks: [Stack], i: Int) {
  require 0 <= turn <= stock.order.size, 0 <= i < stacks.size, are_within_counts(stock, stacks)
  decreases stock.order.size - turn

  spec um = rest_um(stock, turn, stacks[i])
  claim if um < stock.fewest[turn].size { is_listed(stock.fewest[turn], um) }

  if turn < stock.order.size {
    rest_is_listed(stock, turn + 1, stacks, i)
    prove count_in(stock, turn, stacks[i]) <= shim_at(stock, turn).count
    prove adds_kind(stock.fewest[turn], stock.fewest[turn + 1], shim_at(stock, turn))
  }
}

proof fn every_height_is_listed(stock: Stock) {
  claim every heights_um: List<Int> {
    if can_be_made(stock.shims, heights_um) {
      every um in heights_um { um >= stock.fewest[0].size or is_listed(stock.fewest[0], um) }
    }
  } by {
    prove every stacks: List<Stack> {
      if makes(stock.shims, stacks, heights_um) {
        every um in heights_um { um >= stock.fewest[0].size or is_listed(stock.fewest[0], um) }
      }
    } by {
      makes_finishes(stock, heights_um, stacks)
      prove every i, um in heights_um {
        um >= stock.fewest[0].size or is_listed(stock.fewest[0], um)
      } by {
        rest_is_listed(stock, 0, stacks, i)
      }
    }
  }
}

// No use of the stock is taller in all than the stock is.

proof fn rests_are_within_total(stock: Stock, turn: Int, stacks: [Stack]) {
  require 0 <= turn <= stock.order.size, are_within_counts(stock, stacks)
  decreases stock.order.size - turn
  claim stacks.sum(stack => rest_um(stock, turn, stack)) <= left_um(stock, turn)

  if turn < stock.order.size {
    rests_are_within_total(stock, turn + 1, stacks)
    rests_split(stock, turn, stacks)
  }
}

proof fn rests_split(stock: Stock, turn: Int, stacks: [Stack]) {
  require 0 <= turn < stock.order.size
  claim stacks.sum(stack => rest_um(stock, turn, stack))
    == stacks.sum(stack => count_in(stock, turn, stack)) * shim_at(stock, turn).thickness_um
      + stacks.sum(stack => rest_um(stock, turn + 1, stack))
}

proof fn too_much_is_dead_end(stock: Stock, turn: Int, missing_um: [Int]) {
  require 0 <= turn <= stock.order.size
  claim if missing_um.sum() > left_um(stock, turn) { is_dead_end(stock, turn, missing_um) }

  prove every stacks: List<Stack> {
    if finishes(stock, turn, missing_um, stacks) { missing_um.sum() <= left_um(stock, turn) }
  } by {
    rests_are_within_total(stock, turn, stacks)
  }
}

proof fn every_use_is_within_total(stock: Stock) {
  claim every heights_um: List<Int> {
    if can_be_made(stock.shims, heights_um) { heights_um.sum() <= left_um(stock, 0) }
  } by {
    made_is_finished(stock, heights_um)
    too_much_is_dead_end(stock, 0, heights_um)
  }
}

// It doesn't matter which bearing is missing which height, since they can trade stacks.

spec fn traded(stock: Stock, turn: Int, stacks: [Stack], wanted_um: [Int]) -> List<Stack> {
  decreases wanted_um.size

  last_um = wanted_um.last() else return []
  at = stacks.find_where(stack => rest_um(stock, turn, stack) == last_um) else return []
  traded(stock, turn, stacks.without(at), wanted_um[..wanted_um.size - 1]) + [stacks[at]]
}

proof fn trade(stock: Stock, turn: Int, stacks: [Stack], wanted_um: [Int]) {
  require is_permutation(stacks.map(stack => rest_um(stock, turn, stack)), wanted_um)
  decreases wanted_um.size

  spec after = traded(stock, turn, stacks, wanted_um)
  claim is_permutation(after, stacks)
  claim after.size == wanted_um.size
    and every i, stack in after { rest_um(stock, turn, stack) == wanted_um[i] }

  spec rests_um = stacks.map(stack => rest_um(stock, turn, stack))
  permutation_size(rests_um, wanted_um)
  permutation_has_same_items(rests_um, wanted_um)
  if wanted_um.last() is some(last_um)
      and stacks.find_where(stack => rest_um(stock, turn, stack) == last_um) is some(at) {
    prove stacks.without(at).map(stack => rest_um(stock, turn, stack)) == rests_um.without(at)
    prove is_permutation(rests_um.without(at), wanted_um[..wanted_um.size - 1])
    trade(stock, turn, stacks.without(at), wanted_um[..wanted_um.size - 1])
  }
}

proof fn order_is_ignored(stock: Stock, turn: Int, a_um: [Int], b_um: [Int]) {
  require is_permutation(a_um, b_um)
  claim if is_dead_end(stock, turn, b_um) { is_dead_end(stock, turn, a_um) }

  prove every stacks: List<Stack> {
    if finishes(stock, turn, a_um, stacks) { not is_dead_end(stock, turn, b_um) }
  } by {
    prove a_um == stacks.map(stack => rest_um(stock, turn, stack))
    trade(stock, turn, stacks, b_um)
  }
}

// An attempt remembers a position before it has tried it. So those of earlier turns may not be dead
// ends, and nor may any once the steps have run out.
spec fn Attempt.knows_dead_ends(self, stock: Stock, from: Int) -> Bool {
  @steps <= 0 or every end in @dead_ends { end.0 < from or is_dead_end(stock, end.0, end.1) }
}

spec fn Attempt.has_backed_out(self, before: Attempt, stock: Stock) -> Bool {
  @steps <= before.steps
    and @missing_um == before.missing_um
    and (@steps <= 0 or every end in @dead_ends {
      before.dead_ends.has(end) or is_dead_end(stock, end.0, end.1)
    })
}

// Every count of one kind is tried for each bearing in turn.

spec fn least_of(counts: [Count]) -> Int { counts.min() else 0 }

spec fn has_every_count(stock: Stock, turn: Int, height_um: Int, counts: [Count]) -> Bool {
  0 <= turn < stock.order.size and height_um < stock.fewest[turn + 1].size and every count: Count {
    if count <= shim_at(stock, turn).count
        and is_listed(
          stock.fewest[turn + 1],
          height_um - count * shim_at(stock, turn).thickness_um,
        ) {
      counts.has(count)
    }
  }
}

// How many more of one kind the bearings from `bearing` on have than their least options.
spec fn excess(
  stock: Stock,
  turn: Int,
  options: [List<Count>],
  bearing: Int,
  stacks: [Stack],
) -> Int {
  decreases options.size - bearing

  if not (0 <= bearing < options.size == stacks.size) { return 0 }
  count_in(stock, turn, stacks[bearing])
    - least_of(options[bearing])
    + excess(stock, turn, options, bearing + 1, stacks)
}

// These stacks finish an attempt in which the bearings before `bearing` have had this turn's kind.
spec fn goes_on(
  stock: Stock,
  turn: Int,
  options: [List<Count>],
  bearing: Int,
  spare: Int,
  missing_um: [Int],
  stacks: [Stack],
) -> Bool {
  are_within_counts(stock, stacks)
    and stacks.size == missing_um.size == options.size
    and excess(stock, turn, options, bearing, stacks) <= spare
    and every i, stack in stacks {
      missing_um[i] == rest_um(stock, if i < bearing { turn + 1 } else { turn }, stack)
        and any count in options[i] { count == count_in(stock, turn, stack) }
    }
}

proof fn excess_is_sum(
  stock: Stock,
  turn: Int,
  options: [List<Count>],
  bearing: Int,
  stacks: [Stack],
) {
  require 0 <= bearing <= options.size == stacks.size
  require every i, stack in stacks {
    any count in options[i] { count == count_in(stock, turn, stack) }
  }

  decreases options.size - bearing
  claim 0
    <= excess(stock, turn, options, bearing, stacks)
    == stacks[bearing..].sum(stack => count_in(stock, turn, stack))
      - options[bearing..].sum(each => least_of(each))

  if bearing < options.size { excess_is_sum(stock, turn, options, bearing + 1, stacks) }
}

proof fn options_cover(stock: Stock, turn: Int, options: [List<Count>], missing_um: [Int]) {
  require 0 <= turn < stock.order.size, options.size == missing_um.size
  require every i, counts in options { has_every_count(stock, turn, missing_um[i], counts) }

  spec spare = shim_at(stock, turn).count - options.sum(each => least_of(each))
  claim every stacks: List<Stack> {
    if finishes(stock, turn, missing_um, stacks) {
      spare >= 0 and goes_on(stock, turn, options, 0, spare, missing_um, stacks)
    }
  } by {
    prove every i, stack in stacks {
      any count in options[i] { count == count_in(stock, turn, stack) }
    } by {
      rest_is_listed(stock, turn + 1, stacks, i)
      prove count_in(stock, turn, stack) <= shim_at(stock, turn).count
      prove has_every_count(stock, turn, missing_um[i], options[i])
    }

    excess_is_sum(stock, turn, options, 0, stacks)
  }
}

proof fn next_bearing(
  stock: Stock,
  turn: Int,
  options: [List<Count>],
  bearing: Int,
  spare: Int,
  missing_um: [Int],
  count: Count,
) {
  require 0 <= turn < stock.order.size, 0 <= bearing < options.size == missing_um.size

  spec left = spare - (count - least_of(options[bearing]))
  spec after_um = missing_um.with_item_at(
    bearing,
    missing_um[bearing] - count * shim_at(stock, turn).thickness_um,
  )
  claim every stacks: List<Stack> {
    if goes_on(stock, turn, options, bearing, spare, missing_um, stacks)
        and count_in(stock, turn, stacks[bearing]) == count {
      left >= 0 and goes_on(stock, turn, options, bearing + 1, left, after_um, stacks)
    }
  }
}

// Heights that can be made still can if some of the bearings go without.
pub proof fn some_can_be_made(shims: [Shim], all_um: [Int], some_um: [Int]) {
  require some_um.size == all_um.size, every i, um in some_um { um == 0 or um == all_um[i] }
  claim if can_be_made(shims, all_um) { can_be_made(shims, some_um) }

  prove every stacks: List<Stack> {
    if makes(shims, stacks, all_um) { can_be_made(shims, some_um) }
  } by {
    spec kept = emptied(stacks, some_um)
    prove every kind, shim in shims { kept.sum(stack => stack.get(kind) else 0) <= shim.count }
  }
}

spec fn emptied(stacks: [Stack], heights_um: [Int]) -> List<Stack> {
  claim result.size == stacks.size
  claim every i, stack in result {
    if heights_um.get(i) == 0 { stack.size == 0 } else { stack == stacks[i] }
  }

  last = stacks.last() else return []
  kept: Stack = if heights_um.get(stacks.size - 1) == 0 { [] } else { last }
  emptied(stacks[..stacks.size - 1], heights_um) + [kept]
}
