import ./ceiling { Slack }
import ./goals { GoalSize, add_stacks, random_goal }

test "fitted stacks fit on their pads, and don't overdraw the stock" (seed: u64) {
  var rng = random.new(seed), ceilings = 0
  size = GoalSize { bearings: 6, movable: 5, kinds: rng.below(13), most_of_a_kind: 4, rungs: 20 }
  var goal = random_goal(edit rng, size)
  if each(false, true) { add_stacks(edit rng, edit goal, 8) }

  // This wants every bearing as high as it can go.
  greedy = Constraints { margins: [Slack { offset: 0.0, slopes: List.filled(6, 1.0) }] }
  stacks = fit(goal, greedy, -1.0, edit rng, edit ceilings) else panic("any heights would do")
  for kind, shim in goal.shims {
    expect List.filled_by(6, i => goal.limits[i].abreast * stacks[i][kind]).sum() <= shim.count
  }

  for i, stack in stacks {
    heights_um = List.filled_by(stack.size, kind => stack[kind] * goal.shims[kind].thickness_um)
    expect heights_um.sum() <= goal.limits[i].max_shims_um
  }
}
