// The shims in stock, and how to share them out so that each bearing gets a given height.
// Here a body's foot counts as one more bearing.
import json { Json }

part proofs/stock

pub type Count = Int where 0 <= it <= 1000
pub type StackHeight = Int where 0 <= it <= 20_000

pub data Shim is Json { thickness_um: Int where 1 <= it <= 20_000, count: Count }

// How many of each kind of shim go under one bearing, in the order that the kinds were given.
pub type Stack = List<Count>

pub spec fn thickness_um(shims: [Shim], stack: [Int]) -> Int {
  range_list(0, shims.size).sum(kind => (stack.get(kind) else 0) * shims[kind].thickness_um)
}

// Together, these stacks use no more of any shim than there is.
pub spec fn are_in_stock(shims: [Shim], stacks: [Stack]) -> Bool {
  every kind, shim in shims { stacks.sum(stack => stack.get(kind) else 0) <= shim.count }
}

pub spec fn makes(shims: [Shim], stacks: [Stack], heights_um: [Int]) -> Bool {
  are_in_stock(shims, stacks)
    and stacks.size == heights_um.size
    and every i, stack in stacks { thickness_um(shims, stack) == heights_um[i] }
}

// There's some way to give every bearing its height at once.
pub spec fn can_be_made(shims: [Shim], heights_um: [Int]) -> Bool {
  any stacks: List<Stack> { makes(shims, stacks, heights_um) }
}

pub type Stock {
  pub readonly shims: List<Shim>,
  // Kinds are shared out scarcest first, since those are the likeliest to run out. On a tie the
  // thicker goes first, so that the thinner can make up for what it lacks.
  order: List<Int>,
  // `fewest[turn][height]` is the fewest shims that make a height from the kinds in
  // `order[turn..]`.
  fewest: List<List<u16?>>,
}
  claim is_order(@order, @shims) and is_table(@fewest, @order, @shims, 0)

// Sharing out is a kind of bin packing, which can take too long to settle.
pub type Sharing = shared(List<Stack>) | impossible | undecided

pub fn Stock.new(shims: [Shim], tallest_um: StackHeight) -> Stock {
  claim result.shims == shims

  order = List
    .filled_by(shims.size, kind => kind)
    .sorted_by(kind => (shims[kind].count, -shims[kind].thickness_um))
  prove is_order(order, shims)
  var fewest: List<List<u16?>> = List.filled(shims.size + 1, List.filled(tallest_um + 1, none))
  fewest[shims.size][0] = 0
  for turn, kind in reverse order {
    invariant is_table(fewest, order, shims, turn)

    fewest[turn] = fewest_with(shims[kind], fewest[turn + 1])
  }

  Stock { shims, order, fewest }
}

// Returns the fewest shims that make each height, once another kind may be used.
fn fewest_with(shim: Shim, without: [u16?]) -> List<u16?> {
  claim adds_kind(result, without, shim)

  var fewest: List<u16?> = List.filled(without.size, none)
  for base_um, base in without {
    others = base else continue
    most = min(shim.count, (without.size - 1 - base_um) / shim.thickness_um)
    for count in 0..most + 1 {
      edit best = fewest[base_um + count * shim.thickness_um]
      total = others + u16(count)
      best = min(best else total, total)
    }
  }

  fewest
}

// Returns the heights that one bearing could have if it had the stock to itself, lowest first.
pub fn Stock.heights_um(self, tallest_um: StackHeight) -> List<Int> {
  require tallest_um < @fewest[0].size
  claim result.size > 0 and result[0] == 0 and result.is_sorted()

  // No height is left out that a bearing has in any use of the stock.
  claim every heights_um: List<Int> {
    if can_be_made(@shims, heights_um) {
      every um in heights_um {
        if um <= tallest_um { result.has(um) }
      }
    }
  }

  proof every_height_is_listed(self)
  proof zero_is_listed(self, 0)
  all_um = List.filled_by(tallest_um + 1, um => um)
  listed_um = all_um.filter(um => @fewest[0][um] is not none)
  prove every um in 0..=tallest_um {
    if is_listed(@fewest[0], um) { listed_um.has(um) }
  }

  listed_um
}

pub fn Stock.total_um(self) -> Int {
  claim every heights_um: List<Int> {
    if can_be_made(@shims, heights_um) { heights_um.sum() <= result }
  } by {
    every_use_is_within_total(self)
  }

  @total_from_turn_um(0)
}

fn Stock.total_from_turn_um(self, turn: Size) -> Int {
  claim result == left_um(self, turn)

  @order[turn..].sum(kind => @shims[kind].thickness_um * @shims[kind].count)
}

// Looks for stacks of exactly these heights. It prefers stacks of few shims. `steps` is its budget,
// and it takes off what it uses.
pub fn Stock.share_out(self, heights_um: [Int], edit steps: Int) -> Sharing {
  // It only says that the heights are impossible if no use of the stock makes them.
  claim if result is :impossible { not can_be_made(@shims, heights_um) } by {
    made_is_finished(self, heights_um)
  }

  var attempt = Attempt {
    missing_um: copy heights_um,
    stacks: List.filled(heights_um.size, List.filled(@shims.size, 0)),
    steps,
  }

  is_shared = attempt.share_kinds(self, 0)
  steps = attempt.steps
  if is_shared {
    :shared(take attempt.stacks)
  } else if steps > 0 {
    :impossible
  } else {
    :undecided
  }
}

type Attempt {
  missing_um: List<Int>,
  stacks: List<Stack>,
  steps: Int,
  dead_ends: Set<(Int, List<Int>)> = Set(),
}

// Tries to finish every stack with the kinds in `order[turn..]`.
fn Attempt.share_kinds(edit self, stock: Stock, turn: Size) -> Bool {
  proved require turn <= stock.order.size and @knows_dead_ends(stock, turn)
  claim if not result { @has_backed_out(old self, stock) }
  claim if not result and @steps > 0 { is_dead_end(stock, turn, @missing_um) }

  proof too_much_is_dead_end(stock, turn, @missing_um)
  proof order_is_ignored(stock, turn, @missing_um, @missing_um.sorted())
  proof order_is_ignored(stock, turn, @missing_um.sorted(), @missing_um)
  if @missing_um.all(um => um == 0) { return true }
  if @missing_um.sum() > stock.total_from_turn_um(turn) { return false }

  // It doesn't matter which bearing is missing which height.
  if not @dead_ends.add((turn, @missing_um.sorted())) { return false }

  options = @missing_um.map(um => stock.counts_to_try(turn, um))
  @steps -= options.sum(counts => counts.size)
  proof options_cover(stock, turn, options, @missing_um)
  var spare = Int(stock.shims[stock.order[turn]].count)
  for at, counts in options {
    invariant spare
      == stock.shims[stock.order[turn]].count - options[..at].sum(each => least_of(each))

    spare -= counts.min() else return false
  }

  // allow(may-not-terminate): each call goes on to the next bearing or the next kind of shim.
  spare >= 0 and @share_kind(stock, turn, options, 0, spare)
}

// Tries each count of one kind for `bearing`, and goes on to the next. There are `spare` more of
// that kind than the remaining bearings need at the least.
fn Attempt.share_kind(
  edit self,
  stock: Stock,
  turn: Size,
  options: [List<Count>],
  bearing: Size,
  spare: Int,
) -> Bool {
  proved require turn < stock.order.size and bearing <= options.size == @missing_um.size
  proved require @knows_dead_ends(stock, turn + 1)
  claim if not result { @has_backed_out(old self, stock) }
  claim if not result and @steps > 0 {
    every stacks: List<Stack> {
      not goes_on(stock, turn, options, bearing, spare, @missing_um, stacks)
    }
  }

  if bearing == options.size { return @share_kinds(stock, turn + 1) }

  kind = stock.order[turn]
  least = options[bearing].min() else panic("share_kinds saw an option for each bearing")
  for at, count in options[bearing] {
    invariant @has_backed_out(old self, stock)
    invariant @steps <= 0 or every stacks: List<Stack> {
      if goes_on(stock, turn, options, bearing, spare, old @missing_um, stacks) {
        not options[bearing][..at].has(count_in(stock, turn, stacks[bearing]))
      }
    }

    proof next_bearing(stock, turn, options, bearing, spare, @missing_um, count)
    @steps -= 1
    if @steps <= 0 { return false }
    if count - least > spare { continue }

    added_um = count * stock.shims[kind].thickness_um
    @missing_um[bearing] -= added_um
    if @share_kind(stock, turn, options, bearing + 1, spare - (count - least)) {
      @stacks[bearing][kind] = count
      return true
    }

    @missing_um[bearing] += added_um
  }

  false
}

// Returns the counts of one kind that the later kinds could top up to a height, best first.
fn Stock.counts_to_try(self, turn: Size, height_um: Int) -> List<Count> {
  require height_um < @fewest[turn + 1].size
  claim has_every_count(self, turn, height_um, result)

  shim = @shims[@order[turn]]
  var options = List<(Int, Count)>()
  for count in 0..min(shim.count, height_um / shim.thickness_um) + 1 {
    invariant every tried in 0..count {
      if is_listed(@fewest[turn + 1], height_um - tried * shim.thickness_um) {
        any option in options { option.1 == tried }
      }
    }

    others = @fewest[turn + 1][height_um - count * shim.thickness_um] else continue
    options.push((count + others, count))
  }

  options.sorted().map(((_, count)) => count)
}
