// Why dividing a region loses sight of no heights that would make a better choice.
part of problem

// Each ladder starts at 0, rises, and has every height that its pad could be given.
spec fn are_ladders(ladders: [List<Int>], goal: Goal) -> Bool {
  ladders.size == goal.pad_count() and every i, ladder in ladders {
    ladder.size > 0 and ladder[0] == 0 and ladder.is_sorted() and every heights_um: List<Int> {
      if heights_um.size == ladders.size and can_be_made(goal.shims, goal.lifts(heights_um)) {
        if heights_um[i] <= goal.tallest_um(i) { ladder.has(heights_um[i]) }
      }
    }
  }
}

spec fn Problem.holds(self, region: Region, heights_um: [Int]) -> Bool {
  region.size == heights_um.size == @ladders.size and every i, rungs in region {
    rungs.first <= rungs.last < @ladders[i].size
      and @ladders[i][rungs.first] <= heights_um[i] <= @ladders[i][rungs.last]
  }
}

spec fn Problem.lacks(self, region: Region, wanted_n: Int) -> Bool {
  every heights_um: List<Int> {
    every margin_n: Int {
      if @goal.offers(heights_um, margin_n) and margin_n >= wanted_n {
        not @holds(region, heights_um)
      }
    }
  }
}

pub spec fn Problem.falls_short(self, heights_um: [Int], wanted_n: Int) -> Bool {
  every margin_n: Int {
    if @goal.offers(heights_um, margin_n) { margin_n < wanted_n }
  }
}

// Any heights in the region that have the wanted margin are in one of the parts.
pub spec fn Problem.is_covered(self, region: Region, parts: [Region], wanted_n: Int) -> Bool {
  every heights_um: List<Int> {
    every margin_n: Int {
      if @goal.offers(heights_um, margin_n)
          and margin_n >= wanted_n
          and @holds(region, heights_um) {
        any part in parts { @holds(part, heights_um) }
      }
    }
  }
}

pub spec fn Problem.has_pending(self, pending: [Region], wanted_n: Int) -> Bool {
  every heights_um: List<Int> {
    every margin_n: Int {
      if @goal.offers(heights_um, margin_n) and margin_n >= wanted_n {
        any region in pending { @holds(region, heights_um) }
      }
    }
  }
}

pub spec fn Problem.has_ahead(self, walk: Walk, wanted_n: Int) -> Bool {
  every heights_um: List<Int> {
    every margin_n: Int {
      if @goal.offers(heights_um, margin_n) and margin_n >= wanted_n { walk.leads_to(heights_um) }
    }
  }
}

spec fn Problem.is_lowest(self, region: Region, lowest_um: [Int]) -> Bool {
  lowest_um.size == region.size and every i, rungs in region {
    i < @ladders.size
      and rungs.first < @ladders[i].size
      and lowest_um[i] == @ladders[i][rungs.first]
  }
}

proof fn too_tall_holds_none(
  problem: Problem,
  region: Region,
  lowest_um: [Int],
  total_um: Int,
  wanted_n: Int,
) {
  require problem.is_lowest(region, lowest_um), bulk_um(problem.goal.lifts(lowest_um), 1) > total_um
  require every lifts: List<Lift> {
    if can_be_made(problem.goal.shims, lifts) { bulk_um(lifts, 1) <= total_um }
  }

  claim problem.lacks(region, wanted_n)

  prove every heights_um: List<Int> {
    if problem.holds(region, heights_um) { bulk_um(problem.goal.lifts(heights_um), 1) > total_um }
  }
}

proof fn unmade_holds_none(problem: Problem, region: Region, settled_um: [Int], wanted_n: Int) {
  require settled_um.size == region.size,
    not can_be_made(problem.goal.shims, problem.goal.lifts(settled_um))
  require every i, rungs in region {
    settled_um[i] == 0
      or (rungs.first == rungs.last
        and i < problem.ladders.size
        and problem.ladders[i].get(rungs.first) == settled_um[i])
  }

  claim problem.lacks(region, wanted_n)

  prove every heights_um: List<Int> {
    if problem.holds(region, heights_um) {
      not can_be_made(problem.goal.shims, problem.goal.lifts(heights_um))
    }
  } by {
    stock.some_can_be_made(
      problem.goal.shims,
      problem.goal.lifts(heights_um),
      problem.goal.lifts(settled_um),
    )
  }
}

proof fn parts_hold_all(problem: Problem, region: Region, split: Split, parts: [Region]) {
  require split.is_divided(region, parts)
  require split.is_within(region)
  claim every heights_um: List<Int> {
    every margin_n: Int {
      if problem.goal.offers(heights_um, margin_n) and problem.holds(region, heights_um) {
        any part in parts { problem.holds(part, heights_um) }
      }
    }
  } by {
    spec ladder = problem.ladders[split.axis]
    spec um = heights_um[split.axis]
    prove ladder.has(um)
    prove if um < ladder[split.rung] {
      split.rung > region[split.axis].first and um <= ladder[split.rung - 1]
    }

    prove if um > ladder[split.rung] {
      split.rung < region[split.axis].last and um >= ladder[split.rung + 1]
    }
  }
}
