// The shims in stock, and how to share them out so that each pad gets a given height.
import json { Json }

part proofs/stock

pub type Count = Int where 0 <= it <= 1000
pub type StackHeight = Int where 0 <= it <= 20_000

const max_abreast = 8

// How many stacks stand side by side on one pad. They're all made of the same shims.
pub type Abreast = Int where 1 <= it <= max_abreast

pub data Shim is Json { thickness_um: Int where 1 <= it <= 20_000, count: Count }

// How many of each kind of shim go in one stack, in the order that the kinds were given.
pub type Stack = List<Count>

// A lift is what one pad asks of the stock, and a pile is all the stacks that it gets.
pub data Lift is Ordered { um: Int, abreast: Abreast }
pub data Pile { stack: Stack, abreast: Abreast }

pub spec fn thickness_um(shims: [Shim], stack: [Int]) -> Int {
  range_list(0, shims.size).sum(kind => (stack.get(kind) else 0) * shims[kind].thickness_um)
}

pub spec fn Pile.plates(self, kind: Int) -> Int { @abreast * (@stack.get(kind) else 0) }

// Together, these piles use no more of any shim than there is.
pub spec fn are_in_stock(shims: [Shim], piles: [Pile]) -> Bool {
  every kind, shim in shims { piles.sum(pile => pile.plates(kind)) <= shim.count }
}

pub spec fn makes(shims: [Shim], piles: [Pile], lifts: [Lift]) -> Bool {
  are_in_stock(shims, piles) and piles.size == lifts.size and every i, pile in piles {
    thickness_um(shims, pile.stack) == lifts[i].um and pile.abreast == lifts[i].abreast
  }
}

// There's some way to give every pad its lift at once.
pub spec fn can_be_made(shims: [Shim], lifts: [Lift]) -> Bool {
  any piles: List<Pile> { makes(shims, piles, lifts) }
}

// Returns how much of `Stock.total_um` these lifts take, at the least.
pub fn taken_um(lifts: [Lift], set: Abreast) -> Int {
  claim result == bulk_um(lifts, set)

  lifts.sum(lift => lift.abreast / set * lift.um)
}

// `table[turn][height]` is the fewest shims that make a stack of that height from the kinds in
// `order[turn..]`.
type Table = List<List<u16>>

// This marks a height that no stack has. An optional would double the tables, and a connection's
// largest searches would then barely fit in its memory.
const unmade: u16 = 65_535

pub type Stock {
  pub readonly shims: List<Shim>,
  // Kinds are shared out scarcest first, since those are the likeliest to run out. On a tie the
  // thicker goes first, so that the thinner can make up for what it lacks.
  order: List<Int>,
  // The more stacks stand abreast, the fewer shims each can have. So each number has its own table,
  // at `abreast - 1`.
  fewest: List<Table>,
}
  claim is_order(@order, @shims) and are_tables(@fewest, @order, @shims)

// Sharing out is a kind of bin packing, which can take too long to settle.
pub type Sharing = shared(List<Stack>) | impossible | undecided

// `tallest` has the most that each pad may ask for.
pub fn Stock.new(shims: [Shim], tallest: [Lift]) -> Stock {
  claim result.shims == shims

  order = List
    .filled_by(shims.size, kind => kind)
    .sorted_by(kind => (shims[kind].count, -shims[kind].thickness_um))
  prove is_order(order, shims)
  fewest = List.filled_by(max_abreast, at => {
    tallest_um = tallest.filter(lift => lift.abreast == at + 1).map(lift => lift.um).max() else 0
    table_of(shims, order, at + 1, tallest_um)
  })

  Stock { shims, order, fewest }
}

fn table_of(shims: [Shim], order: [Int], abreast: Abreast, tallest_um: StackHeight) -> Table {
  proved require is_order(order, shims)
  claim is_table(result, order, shims, abreast, 0)

  var fewest: Table = List.filled(shims.size + 1, List.filled(tallest_um + 1, unmade))
  fewest[shims.size][0] = 0
  for turn, kind in reverse order {
    invariant is_table(fewest, order, shims, abreast, turn)

    fewest[turn] = fewest_with(shims[kind].for_each_of(abreast), fewest[turn + 1])
  }

  fewest
}

// Returns as much of this kind as each of several stacks could have.
fn Shim.for_each_of(self, abreast: Abreast) -> Shim { Shim { ..self, count: @count / abreast } }

// Returns the fewest shims that make each height, once another kind may be used.
fn fewest_with(shim: Shim, without: [u16]) -> List<u16> {
  claim adds_kind(result, without, shim)

  var fewest: List<u16> = List.filled(without.size, unmade)
  for base_um, others in without {
    if others == unmade { continue }
    most = min(shim.count, (without.size - 1 - base_um) / shim.thickness_um)
    for count in 0..most + 1 {
      edit best = fewest[base_um + count * shim.thickness_um]
      total = StackHeight(others + count)  // Each shim is at least 1 µm thick.
      best = min(best, u16(total))
    }
  }

  fewest
}

// Returns the heights that one pad could have if it had the stock to itself, lowest first.
pub fn Stock.heights_um(self, tallest_um: StackHeight, abreast: Abreast) -> List<Int> {
  require tallest_um < @fewest[abreast - 1][0].size
  claim result.size > 0 and result[0] == 0 and result.is_sorted()

  // No height is left out that a pad has in any use of the stock.
  claim every lifts: List<Lift> {
    if can_be_made(@shims, lifts) {
      every lift in lifts {
        if lift.abreast == abreast and lift.um <= tallest_um { result.has(lift.um) }
      }
    }
  }

  proof every_height_is_listed(self)
  proof zero_is_listed(self, abreast, 0)
  all_um = List.filled_by(tallest_um + 1, um => um)
  fewest = @fewest[abreast - 1][0]
  listed_um = all_um.filter(um => fewest[um] != unmade)
  prove every um in 0..=tallest_um {
    if is_listed(fewest, um) { listed_um.has(um) }
  }

  listed_um
}

// Counts the stock in sets of so many shims of one kind, and returns the height of one shim from
// each whole set. With sets of 1, that's all of it. Larger sets leave out the odd shims, which are
// no use to stacks that stand abreast.
pub fn Stock.total_um(self, set: Abreast) -> Int {
  claim every lifts: List<Lift> {
    if can_be_made(@shims, lifts) { bulk_um(lifts, set) <= result }
  } by {
    every_use_is_within_total(self, set)
  }

  @total_from_turn_um(0, set)
}

fn Stock.total_from_turn_um(self, turn: Size, set: Abreast) -> Int {
  claim result == left_um(self, turn, set)

  @order[turn..].sum(kind => @shims[kind].thickness_um * (@shims[kind].count / set))
}

// Returns whether the kinds in `order[turn..]` are too little for these lifts, in sets of any size.
fn Stock.is_short(self, turn: Size, lifts: [Lift]) -> Bool {
  proved require turn <= @order.size
  claim if result { is_dead_end(self, turn, lifts) }

  largest_set = lifts.max_by(lift => lift.abreast)?.abreast else return false
  for set in 1..=largest_set {
    proof too_much_is_dead_end(self, turn, lifts, set)
    if taken_um(lifts, set) > @total_from_turn_um(turn, set) { return true }
  }

  false
}

// Looks for stacks that make exactly these lifts. It prefers stacks of few shims. `steps` is its
// budget, and it takes off what it uses.
pub fn Stock.share_out(self, lifts: [Lift], edit steps: Int) -> Sharing {
  // It only says that the lifts are impossible if no use of the stock makes them.
  claim if result is :impossible { not can_be_made(@shims, lifts) } by {
    made_is_finished(self, lifts)
  }

  var attempt = Attempt {
    missing: copy lifts,
    stacks: List.filled(lifts.size, List.filled(@shims.size, 0)),
    steps,
  }

  is_shared = attempt.share_kinds(self, 0)
  steps = attempt.steps
  if is_shared {
    :shared(take attempt.stacks)
  } else if steps > 0 {
    :impossible
  } else {
    :undecided
  }
}

type Attempt {
  missing: List<Lift>,
  stacks: List<Stack>,
  steps: Int,
  dead_ends: Set<(Int, List<Lift>)> = Set(),
}

// Tries to finish every stack with the kinds in `order[turn..]`.
fn Attempt.share_kinds(edit self, stock: Stock, turn: Size) -> Bool {
  proved require turn <= stock.order.size and @knows_dead_ends(stock, turn)
  claim if not result { @has_backed_out(old self, stock) }
  claim if not result and @steps > 0 { is_dead_end(stock, turn, @missing) }

  proof order_is_ignored(stock, turn, @missing, @missing.sorted())
  proof order_is_ignored(stock, turn, @missing.sorted(), @missing)
  if @missing.all(lift => lift.um == 0) { return true }
  if stock.is_short(turn, @missing) { return false }

  // It doesn't matter which pad is missing which lift.
  if not @dead_ends.add((turn, @missing.sorted())) { return false }

  options = @missing.map(lift => stock.counts_to_try(turn, lift))
  @steps -= options.sum(counts => counts.size)
  proof options_cover(stock, turn, options, @missing)
  var spare = Int(stock.shims[stock.order[turn]].count)
  for at, counts in options {
    invariant spare == stock.shims[stock.order[turn]].count - least_plates(options, @missing, at)

    least = counts.min() else return false
    spare -= @missing[at].abreast * least
  }

  // allow(may-not-terminate): each call goes on to the next pad or the next kind of shim.
  spare >= 0 and @share_kind(stock, turn, options, 0, spare)
}

// Tries each count of one kind for `pad`, and goes on to the next. There are `spare` more of
// that kind than the remaining pads need at the least.
fn Attempt.share_kind(
  edit self,
  stock: Stock,
  turn: Size,
  options: [List<Count>],
  pad: Size,
  spare: Int,
) -> Bool {
  proved require turn < stock.order.size and pad <= options.size == @missing.size
  proved require @knows_dead_ends(stock, turn + 1)
  claim if not result { @has_backed_out(old self, stock) }
  claim if not result and @steps > 0 {
    every piles: List<Pile> {
      not goes_on(stock, turn, options, pad, spare, @missing, piles)
    }
  }

  if pad == options.size { return @share_kinds(stock, turn + 1) }

  kind = stock.order[turn]
  least = options[pad].min() else panic("share_kinds saw an option for each pad")
  for at, count in options[pad] {
    invariant @has_backed_out(old self, stock)
    invariant @steps <= 0 or every piles: List<Pile> {
      if goes_on(stock, turn, options, pad, spare, old @missing, piles) {
        not options[pad][..at].has(count_in(stock, turn, piles[pad].stack))
      }
    }

    proof next_pad(stock, turn, options, pad, spare, @missing, count)
    @steps -= 1
    if @steps <= 0 { return false }
    extra = @missing[pad].abreast * (count - least)
    if extra > spare { continue }

    added_um = count * stock.shims[kind].thickness_um
    @missing[pad].um -= added_um
    if @share_kind(stock, turn, options, pad + 1, spare - extra) {
      @stacks[pad][kind] = count
      return true
    }

    @missing[pad].um += added_um
  }

  false
}

// Returns the counts of one kind in a stack that the later kinds could top up to a lift, best
// first.
fn Stock.counts_to_try(self, turn: Size, lift: Lift) -> List<Count> {
  require lift.um < @fewest[lift.abreast - 1][turn + 1].size
  claim has_every_count(self, turn, lift, result)

  shim = @shims[@order[turn]].for_each_of(lift.abreast)
  later = @fewest[lift.abreast - 1][turn + 1]
  var options = List<(Int, Count)>()
  for count in 0..min(shim.count, lift.um / shim.thickness_um) + 1 {
    invariant every tried in 0..count {
      if is_listed(later, lift.um - tried * shim.thickness_um) {
        any option in options { option.1 == tried }
      }
    }

    others = later[lift.um - count * shim.thickness_um]
    if others == unmade { continue }
    options.push((count + others, count))
  }

  options.sorted().map(((_, count)) => count)
}
