fn stock_of(kinds: [(Int, Int)]) -> Stock {
  tallest = List.filled_by(8, at => Lift { um: 3000, abreast: at + 1 })
  Stock(kinds.map(((thickness_um, count)) => Shim { thickness_um, count }), tallest)
}

fn share(stock: Stock, heights_um: [Int], budget: Int = 1_000_000) -> Sharing {
  share_abreast(stock, heights_um.map(um => (um, 1)), budget)
}

// Each lift is a height and a number of stacks.
fn share_abreast(stock: Stock, lifts: [(Int, Int)], budget: Int = 1_000_000) -> Sharing {
  var steps = budget
  stock.share_out(lifts.map(((um, abreast)) => Lift { um, abreast }), edit steps)
}

test "a pad's heights are those that whole shims make" {
  expect stock_of([(300, 2), (500, 1), (50, 0)]).heights_um(1000, 1) == [0, 300, 500, 600, 800]
  expect stock_of([]).heights_um(1000, 1) == [0]
}

test "with plenty in stock, a stack has as few shims as it can" {
  expect share(stock_of([(100, 50), (300, 9), (400, 20)]), [600, 0, 500])
    == :shared([[0, 2, 0], [0, 0, 0], [1, 0, 1]])
}

test "one pad gives up its best stack if another needs those shims" {
  stock = stock_of([(200, 3), (300, 2)])
  expect share(stock, [600, 300]) == :shared([[3, 0], [0, 1]])
  expect share(stock, [300, 300, 300]) == :impossible
}

test "a shortage of thin shims is found at once, however many thick ones there are" {
  stock = stock_of([(50, 1), (100, 500), (200, 500), (250, 1), (500, 500)])
  expect share(stock, [2050, 2950, 1850, 3000, 2500], 2000) == :impossible
}

test "thin shims make up for thick ones that run out, without a long search" {
  stock = stock_of([(10, 200), (11, 200), (12, 200)])
  expect share(stock, List.filled(20, 300), 5000) is :shared(_)
}

test "running out of steps isn't taken for impossible" {
  expect share(stock_of([(200, 3), (300, 2)]), [600, 300], each(0..6)) == :undecided
}

test "stacks that stand abreast only have the heights that there are shims for in each" {
  stock = stock_of([(300, 7), (500, 3)])
  expect stock.heights_um(1000, 3) == [0, 300, 500, 600, 800]
  expect stock.heights_um(1000, 4) == [0, 300]
  expect stock.heights_um(1000, 8) == [0]
}

test "each of the stacks on a pad takes its own shims" {
  lifts = [(600, 3), (300, 2)]
  expect share_abreast(stock_of([(200, 9), (300, 8)]), lifts) == :shared([[0, 2], [0, 1]])
  expect share_abreast(stock_of([(200, 9), (300, 7)]), lifts) == :shared([[3, 0], [0, 1]])
  expect share_abreast(stock_of([(200, 8), (300, 7)]), lifts) == :impossible
}

test "shims that are too few for another set don't make the sharing out any longer" {
  stock = stock_of([(10, 803), (11, 803), (12, 803)])
  expect share_abreast(stock, List.filled(20, (331, 4)), 5000) == :impossible
}

type Few = Int where 0 <= it <= 3
type Thin = Int where 1 <= it <= 6
type Low = Int where 0 <= it <= 12

// Tries each shim on each pad, and on none.
fn can_make(plates_um: [Int], heights_um: [Int]) -> Bool {
  plate_um = plates_um.first() else return heights_um.all(um => um == 0)
  for pad, um in heights_um {
    var rest = copy heights_um
    rest[pad] -= plate_um
    if um >= plate_um and can_make(plates_um[1..], rest) { return true }
  }

  can_make(plates_um[1..], heights_um)
}

test "shims are shared out whenever they can be" (kinds: [(Thin, Few); 3], wanted: [Low; 3]) {
  stock = stock_of(kinds.map(((um, count)) => (Int(um), Int(count))))
  heights_um = wanted.map(um => Int(um))
  plates_um = kinds.flat_map(((um, count)) => List.filled(count, Int(um)))
  sharing = share(stock, heights_um)
  if not can_make(plates_um, heights_um) {
    expect sharing == :impossible
    return
  }

  :shared(stacks) = sharing else panic("a way was missed")
  expect stacks.map(stack => stack[0] * kinds[0].0 + stack[1] * kinds[1].0 + stack[2] * kinds[2].0)
    == heights_um
  for kind, (_, count) in kinds { expect stacks.sum(stack => Int(stack[kind])) <= count }
}

type Several = Int where 1 <= it <= 4
type Dozen = Int where 0 <= it <= 12

// Tries each stack of three kinds on the first pad, and the other pads with what's left.
fn can_lift(kinds: [(Int, Int)], lifts: [(Int, Int)]) -> Bool {
  (um, abreast) = lifts.first() else return true
  for a in 0..=um {
    for b in 0..=um {
      for c in 0..=um {
        if a * kinds[0].0 + b * kinds[1].0 + c * kinds[2].0 != um { continue }
        left = List.filled_by(3, k => (kinds[k].0, kinds[k].1 - abreast * [a, b, c][k]))
        if left.all(((_, count)) => count >= 0) and can_lift(left, lifts[1..]) { return true }
      }
    }
  }

  false
}

fn is_rightly_shared(kinds: [(Int, Int)], lifts: [(Int, Int)]) -> Bool {
  sharing = share_abreast(stock_of(kinds), lifts)
  :shared(stacks) = sharing else return sharing == :impossible and not can_lift(kinds, lifts)
  var left = kinds.map(((_, count)) => count)
  for i, (um, abreast) in lifts {
    if List.filled_by(3, k => stacks[i][k] * kinds[k].0).sum() != um { return false }
    for k in 0..3 { left[k] -= abreast * stacks[i][k] }
  }

  left.all(count => count >= 0)
}

test "shims are shared out among stacks that stand abreast whenever they can be" (
  kinds: [(Thin, Dozen); 3],
  lifts: [(Low, Several); 3],
) {
  expect is_rightly_shared(
    kinds.map(((um, count)) => (Int(um), Int(count))),
    lifts.map(((um, abreast)) => (Int(um), Int(abreast))),
  )
}

test "pads of one height aren't taken for each other, if they have more or fewer stacks" {
  stock = [(2, each(0..8)), (3, each(0..8)), (4, each(0..8))]
  expect is_rightly_shared(stock, [(6, each(1, 2)), (6, each(1, 2)), (7, 1)])
}
