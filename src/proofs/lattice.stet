// Why a walk loses sight of no heights, unless it's wrong to rule out a region that holds them.
part of lattice

spec fn is_inside(point: [Int], region: Region) -> Bool {
  point.size == region.size and every c, rungs in region { rungs.first <= point[c] <= rungs.last }
}

spec fn Lattice.holds(self, region: Region, heights_um: [Int]) -> Bool {
  any point: List<Int> {
    is_inside(point, region) and @heights_um(point) returns _ and @heights_um(point) == heights_um
  }
}

spec fn Lattice.has_pending(self, pending: [Region], heights_um: [Int]) -> Bool {
  any region in pending { @holds(region, heights_um) }
}

spec fn Lattice.never_rules_out(self, heights_um: [Int]) -> Bool {
  every region: Region {
    every axis: Size {
      if @promising_split(region, axis) returns none { not @holds(region, heights_um) }
    }
  }
}

// These heights are still to come, and no region that holds them is ever ruled out.
pub spec fn Walk.leads_to(self, heights_um: [Int]) -> Bool {
  @lattice.has_pending(@pending, heights_um) and @lattice.never_rules_out(heights_um)
}

proof fn parts_hold_all(lattice: Lattice, region: Region, split: Split, parts: [Region]) {
  require split.is_divided(region, parts), split.is_within(region)
  claim every heights_um: List<Int> {
    if lattice.holds(region, heights_um) { lattice.has_pending(parts, heights_um) }
  }
}

proof fn point_holds_one(region: Region, corner: [Int]) {
  require corner.size == region.size
  require every c, rungs in region { rungs.first >= rungs.last and corner[c] == rungs.first }
  claim every point: List<Int> {
    if is_inside(point, region) { identical(point, corner) }
  }
}
