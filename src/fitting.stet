// Shims one pad after another, each from what's left in the stock. That may miss the best
// heights, but it wastes no time on heights that the stock can't make, as most near the ideal are.
import random { Rng }
import ./ceiling { Constraints, Range }
import ./choice { Choice, Goal }
import ./rounding
import ./stock { Abreast, Shim, Stack }

// Returns the best of some fits, if that has the wanted margin. It starts no more of them once it
// has worked out `most_ceilings` ceilings.
pub fn best_choice(
  goal: Goal,
  constraints: Constraints,
  wanted_n: Int,
  most_ceilings: Int,
  edit rng: Rng,
) -> Choice? {
  var ceilings = most_ceilings, found: Choice? = none
  while ceilings > 0 {
    least_n = if found is some(best) { best.margin_n + 1 } else { wanted_n }
    unrounded_n = rounding.generous_floor(least_n)
    stacks = fit(goal, constraints, unrounded_n, edit rng, edit ceilings) else continue
    if goal.judge(stacks) is some(choice) and choice.margin_n >= least_n { found = choice }
  }

  found
}

// Returns a stack for each pad, or none once they can't have the wanted margin. Each call takes
// the pads in another order, and rounds their heights in another way. It takes the ceilings
// that it works out off `ceilings`.
fn fit(
  goal: Goal,
  constraints: Constraints,
  wanted_n: F64,
  edit rng: Rng,
  edit ceilings: Int,
) -> List<Stack>? {
  var left = copy goal.shims
  var stacks: List<Stack> = List.filled(goal.pad_count(), List.filled(left.size, 0))
  var box = List.filled_by(stacks.size, pad => Range { low: 0.0, high: F64(goal.tallest_um(pad)) })
  var unfitted = List.filled_by(box.size, pad => pad).filter(pad => goal.tallest_um(pad) > 0)
  rng.shuffle(edit unfitted)
  loop {
    // The pads that are left make up for the rounding of those before them.
    ceilings -= 1
    ceiling = constraints.ceiling(box, wanted_n)
    if ceiling.margin < wanted_n { return none }
    pad = unfitted.pop() else return stacks

    tallest_um = goal.tallest_um(pad)
    ideal_um = ceiling.guess[pad].round().to_int_clamped(0, tallest_um)
    (stack, height_um) = take_stacks(edit left, goal.abreast(pad), ideal_um, tallest_um, edit rng)
    stacks[pad] = stack
    box[pad] = Range { low: F64(height_um), high: F64(height_um) }
  }
}

// Takes equal stacks of about the ideal height out of `left`, thickest shims first, and returns one
// with its height. Half the time it stops at some kind, which leaves the thinner for other pads.
fn take_stacks(
  edit left: [Shim],
  abreast: Abreast,
  ideal_um: Int,
  tallest_um: Int,
  edit rng: Rng,
) -> (Stack, Int) {
  kinds = List.filled_by(left.size, kind => kind).sorted_by(kind => -left[kind].thickness_um)
  last_turn = rng.between(0, 2 * kinds.size)
  var stack: Stack = List.filled(left.size, 0), height_um = 0
  for turn, kind in kinds.first_items(last_turn + 1) {
    edit shim = left[kind]
    may_round_up = turn == last_turn or rng.chance(0.2)
    over_um = if may_round_up { rng.below(shim.thickness_um) } else { 0 }
    room_um = max(min(ideal_um + over_um, tallest_um) - height_um, 0)
    stack[kind] = min(shim.count / abreast, room_um / shim.thickness_um)
    shim.count -= abreast * stack[kind]
    height_um += stack[kind] * shim.thickness_um
  }

  (stack, height_um)
}
