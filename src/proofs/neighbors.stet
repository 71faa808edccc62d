// Why a region's list of visitors has every column with a code in it, in order.
part of neighbors

// How often the columns before `end` list the region.
spec fn visits(regions: [List<u32>], end: Int, region: Int) -> Int {
  claim result >= 0

  range_list(0, end).sum(column => visits_by(regions, column, region))
}

spec fn visits_by(regions: [List<u32>], column: Int, region: Int) -> Int {
  claim result >= 0

  if 0 <= column < regions.size { regions[column].count(other => other == region) } else { 0 }
}

spec fn has_room(regions: [List<u32>], starts: [Size]) -> Bool {
  starts.size > 0 and every r in 0..starts.size - 1 {
    starts[r + 1] == starts[r] + visits(regions, regions.size, r)
  }
}

// Each place from `start` up to `end` has the column whose visit it's meant for.
spec fn is_filled(
  regions: [List<u32>],
  region: Int,
  visitors: [u32],
  start: Int,
  end: Int,
) -> Bool {
  0 <= start <= end <= visitors.size
    and every at in start..end { is_visit(regions, region, visitors[at], at - start) }
}

spec fn is_visit(regions: [List<u32>], region: Int, column: Int, rank: Int) -> Bool {
  visits(regions, column, region) <= rank < visits(regions, column + 1, region)
}

spec fn is_index(regions: [List<u32>], starts: [Size], visitors: [u32]) -> Bool {
  has_room(regions, starts)
    and every r in 0..starts.size - 1 { is_filled(regions, r, visitors, starts[r], starts[r + 1]) }
}

proof fn visits_rise(regions: [List<u32>], a: Int, b: Int, region: Int) {
  require 0 <= a <= b
  claim visits(regions, a, region) <= visits(regions, b, region)
}

proof fn starts_rise(regions: [List<u32>], starts: [Size], a: Int, b: Int) {
  require has_room(regions, starts), 0 <= a <= b < starts.size
  claim starts[a] <= starts[b]
}

// The next place in a region is this column's, and is in no other region.
proof fn next_visitor(
  regions: [List<u32>],
  starts: [Size],
  next_place: [Size],
  column: Int,
  at: Int,
) {
  require has_room(regions, starts), next_place.size == starts.size
  require 0 <= column < regions.size, 0 <= at < regions[column].size
  require every r in 0..starts.size - 1 {
    next_place[r]
      == starts[r] + visits(regions, column, r) + regions[column][..at].count(other => other == r)
  }

  spec region = Int(regions[column][at])
  claim if region < starts.size - 1 {
    is_visit(regions, region, column, next_place[region] - starts[region])
      and every r in 0..starts.size - 1 {
        r == region or next_place[region] < starts[r] or next_place[r] <= next_place[region]
      }
  }

  prove every r in 0..starts.size - 1 { next_place[r] + Int(r == region) <= starts[r + 1] } by {
    prove regions[column][..at + 1].count(other => other == r) <= visits_by(regions, column, r)
  }

  if region < starts.size - 1 {
    prove regions[column][..at + 1].count(other => other == region)
      <= visits_by(regions, column, region)
    prove every r in 0..region { starts[r + 1] <= starts[region] } by {
      starts_rise(regions, starts, r + 1, region)
    }
  }
}

proof fn visitors_are_in_order(near: Neighbors, region: Int) {
  require 0 <= region < near.starts.size - 1

  spec visitors = near.visitors[near.starts[region]..near.starts[region + 1]]
  claim every j in 0..visitors.size {
    every i in 0..j { visitors[i] <= visitors[j] }
  }

  claim every column in 0..near.regions.size {
    if any own in near.regions[column] { own == region } {
      any other in visitors { other == column }
    }
  } by {
    rank = visits(near.regions, column, region)
    prove visits_by(near.regions, column, region) > 0
    other = Int(visitors[rank])
    if other < column { visits_rise(near.regions, other + 1, column, region) }
  }
}
