// A box of whole numbers that's still to be searched, and how it's split into smaller ones.

// A region has a run of rungs along each axis, from `first` to `last` inclusive.
pub data Rungs { first: Size, last: Size }
pub type Region = List<Rungs>

pub fn is_point(region: Region) -> Bool { region.all(rungs => rungs.first >= rungs.last) }

// A rung that's near the ideal place along one axis.
pub data Split { axis: Size, rung: Int, is_ideal_lower: Bool }

// The last part is tried first, so a search settles one axis after another near its ideal.
pub fn Split.parts(self, region: Region) -> List<Region> {
  claim @is_divided(region, result)

  below = (region[@axis].first, @rung - 1)
  above = (@rung + 1, region[@axis].last)
  sides = if @is_ideal_lower { [above, below] } else { [below, above] }
  var parts = List<Region>()
  for (first, last) in [sides[0], sides[1], (@rung, @rung)] {
    if first > last { continue }
    var part = copy region
    part[@axis] = Rungs { first, last }
    parts.push(part)
  }

  parts
}

pub spec fn Split.is_within(self, region: Region) -> Bool {
  @axis < region.size and region[@axis].first <= @rung <= region[@axis].last
}

spec fn Split.has_part(self, region: Region, parts: [Region], first: Int, last: Int) -> Bool {
  first > last or any part in parts {
    part.size == region.size and every i, rungs in part {
      if i == @axis { rungs.first == first and rungs.last == last } else { rungs == region[i] }
    }
  }
}

pub spec fn Split.is_divided(self, region: Region, parts: [Region]) -> Bool {
  @axis < region.size
    and @has_part(region, parts, region[@axis].first, @rung - 1)
    and @has_part(region, parts, @rung, @rung)
    and @has_part(region, parts, @rung + 1, region[@axis].last)
}
