// The shims in stock, and how to share them out so that each bearing gets a given height.
import json { Json }

pub type Count = Int where 0 <= it <= 1000
pub type StackHeight = Int where 0 <= it <= 20_000

pub data Shim is Json { thickness_um: Int where 1 <= it <= 20_000, count: Count }

// How many of each kind of shim go under one bearing, in the order that the kinds were given.
pub type Stack = List<Count>

pub type Stock {
  pub readonly shims: List<Shim>,
  // Kinds are shared out scarcest first, since those are the likeliest to run out. On a tie the
  // thicker goes first, so that the thinner can make up for what it lacks.
  order: List<Int>,
  // `fewest[turn][height]` is the fewest shims that make a height from the kinds in
  // `order[turn..]`.
  fewest: List<List<u16?>>,
}

// Sharing out is a kind of bin packing, which can take too long to settle.
pub type Sharing = shared(List<Stack>) | impossible | undecided

pub fn Stock.new(shims: [Shim], tallest_um: StackHeight) -> Stock {
  order = List
    .filled_by(shims.size, kind => kind)
    .sorted_by(kind => (shims[kind].count, -shims[kind].thickness_um))
  var fewest: List<List<u16?>> = List.filled(shims.size + 1, List.filled(tallest_um + 1, none))
  fewest[shims.size][0] = 0
  for turn, kind in reverse order {
    shim = shims[kind]
    for base_um in 0..=tallest_um {
      others = fewest[turn + 1][base_um] else continue
      for count in 0..=min(shim.count, (tallest_um - base_um) / shim.thickness_um) {
        edit best = fewest[turn][base_um + count * shim.thickness_um]
        total = others + u16(count)
        best = min(best else total, total)
      }
    }
  }

  Stock { shims, order, fewest }
}

// Returns the heights that one bearing could have if it had the stock to itself, lowest first.
pub fn Stock.heights_um(self, tallest_um: StackHeight) -> List<Int> {
  List.filled_by(tallest_um + 1, um => um).filter(um => @fewest[0][um] is not none)
}

pub fn Stock.total_um(self) -> Int { @total_from_turn_um(0) }

fn Stock.total_from_turn_um(self, turn: Size) -> Int {
  @order[turn..].sum(kind => @shims[kind].thickness_um * @shims[kind].count)
}

// Looks for stacks of exactly these heights. It prefers stacks of few shims. `steps` is its budget,
// and it takes off what it uses.
pub fn Stock.share_out(self, heights_um: [Int], edit steps: Int) -> Sharing {
  var attempt = Attempt {
    missing_um: copy heights_um,
    stacks: List.filled(heights_um.size, List.filled(@shims.size, 0)),
    steps,
  }

  is_shared = attempt.share_kinds(self, 0)
  steps = attempt.steps
  if is_shared {
    :shared(take attempt.stacks)
  } else if steps > 0 {
    :impossible
  } else {
    :undecided
  }
}

type Attempt {
  missing_um: List<Int>,
  stacks: List<Stack>,
  steps: Int,
  dead_ends: Set<(Int, List<Int>)> = Set(),
}

// Tries to finish every stack with the kinds in `order[turn..]`.
fn Attempt.share_kinds(edit self, stock: Stock, turn: Size) -> Bool {
  if @missing_um.all(um => um == 0) { return true }
  if @missing_um.sum() > stock.total_from_turn_um(turn) { return false }

  // It doesn't matter which bearing is missing which height.
  if not @dead_ends.add((turn, @missing_um.sorted())) { return false }

  options = @missing_um.map(um => stock.counts_to_try(turn, um))
  @steps -= options.sum(counts => counts.size)
  var spare = Int(stock.shims[stock.order[turn]].count)
  for counts in options { spare -= counts.min() else return false }

  // allow(may-not-terminate): each call goes on to the next bearing or the next kind of shim.
  spare >= 0 and @share_kind(stock, turn, options, 0, spare)
}

// Tries each count of one kind for `bearing`, and goes on to the next. There are `spare` more of
// that kind than the remaining bearings need at the least.
fn Attempt.share_kind(
  edit self,
  stock: Stock,
  turn: Size,
  options: [List<Count>],
  bearing: Size,
  spare: Int,
) -> Bool {
  if bearing == options.size { return @share_kinds(stock, turn + 1) }

  kind = stock.order[turn]
  least = options[bearing].min() else panic("share_kinds saw an option for each bearing")
  for count in options[bearing] {
    @steps -= 1
    if @steps <= 0 { return false }
    if count - least > spare { continue }

    added_um = count * stock.shims[kind].thickness_um
    @missing_um[bearing] -= added_um
    if @share_kind(stock, turn, options, bearing + 1, spare - (count - least)) {
      @stacks[bearing][kind] = count
      return true
    }

    @missing_um[bearing] += added_um
  }

  false
}

// Returns the counts of one kind that the later kinds could top up to a height, best first.
fn Stock.counts_to_try(self, turn: Size, height_um: Int) -> List<Count> {
  shim = @shims[@order[turn]]
  var options = List<(Int, Count)>()
  for count in 0..=min(shim.count, height_um / shim.thickness_um) {
    others = @fewest[turn + 1][height_um - count * shim.thickness_um] else continue
    options.push((count + others, count))
  }

  options.sorted().map(((_, count)) => count)
}
