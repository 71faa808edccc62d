// Finds the columns that could share a value with a given one, so that no other pair is looked at.
// The codes are cut into regions, and columns that have none in common share no code.
part proofs/neighbors

import parallel
import ./overlap { CodeCounts }
import ./rising { Rising, rises }

const region_bits = 10

// The columns with a code in region r are `visitors[starts[r]..starts[r + 1]]`, in order.
pub type Neighbors { regions: List<List<u32>>, starts: List<Size>, visitors: List<u32> }
  claim is_index(@regions, @starts, @visitors)

pub spec fn Neighbors.column_count(self) -> Int { @regions.size }

pub spec fn Neighbors.are_near(self, left: Int, right: Int) -> Bool {
  0 <= left < @regions.size
    and 0 <= right < @regions.size
    and any region in @regions[left] { @regions[right].has(region) }
}

pub fn Neighbors.of(columns: [CodeCounts]) -> Neighbors {
  claim result.column_count() == columns.size

  // Columns that share a code are always near each other.
  claim every left in 0..columns.size {
    every right in 0..columns.size {
      if columns[left].shares_code(columns[right]) { result.are_near(left, right) }
    }
  }

  regions = parallel.map(columns, column => regions_of(column.codes))
  region_count = Int(regions.filter_map(own => own.last()).max() else 0) + 1
  var starts = List<Size>.filled(region_count + 1, 0)
  for column, own in regions {
    invariant starts.size == region_count + 1 and starts[0] == 0
    invariant every r in 0..region_count { starts[r + 1] == visits(regions, column, r) }

    for at, region in own {
      invariant starts.size == region_count + 1 and starts[0] == 0
      invariant every r in 0..region_count {
        starts[r + 1] == visits(regions, column, r) + own[..at].count(other => other == r)
      }

      starts[region + 1] += 1
    }
  }

  for region in 0..region_count {
    invariant starts.size == region_count + 1
    invariant every r in 0..region_count {
      starts[r + 1] == (if r < region { starts[r] } else { 0 }) + visits(regions, regions.size, r)
    }

    starts[region + 1] += starts[region]
  }

  visitors = list_visitors(regions, starts)
  Neighbors { regions, starts, visitors }
}

fn list_visitors(regions: [List<u32>], starts: [Size]) -> List<u32> {
  proved require has_room(regions, starts)
  claim is_index(regions, starts, result)

  var visitors = List.filled(starts[starts.size - 1], u32(0)), next_place = copy starts
  for column, own in regions {
    invariant next_place.size == starts.size and next_place[starts.size - 1] >= visitors.size
    invariant every r in 0..starts.size - 1 {
      next_place[r] == starts[r] + visits(regions, column, r)
    }

    invariant every r in 0..starts.size - 1 {
      is_filled(regions, r, visitors, starts[r], next_place[r])
    }

    for at, region in own {
      invariant every r in 0..starts.size - 1 {
        next_place[r]
          == starts[r] + visits(regions, column, r) + own[..at].count(other => other == r)
      }

      proof next_visitor(regions, starts, next_place, column, at)
      visitors[next_place[region]] = u32(column)
      next_place[region] += 1
    }
  }

  visitors
}

fn regions_of(codes: Rising) -> List<u32> {
  claim if rises(codes.numbers()) {
    every code in codes.numbers() { result.has(code >> region_bits) }
  }

  var regions = List<u32>(), at: Size = 0
  while at < codes.size() {
    region = codes.at(at) >> region_bits
    regions.push(region)
    at = codes.position_of(at, (Int(region) + 1) << region_bits)
  }

  regions
}

// Returns, in order, every later column that shares a value with `column`, and some that don't.
pub fn Neighbors.after(self, column: Size) -> List<Size> {
  require column < @regions.size
  claim every other in column + 1..@column_count() {
    if @are_near(column, other) { result.has(other) }
  }

  // No pair is looked at twice.
  claim every j in 0..result.size {
    column < result[j] < @column_count() and every i in 0..j { result[i] < result[j] }
  }

  if @regions[column].is_empty() { return [] }
  var is_near = List.filled(@regions.size, false)
  for done, region in @regions[column] {
    invariant every other in column + 1..@regions.size {
      every i in 0..done {
        if @regions[other].has(@regions[column][i]) { is_near[other] }
      }
    }

    visitors = @visitors[@starts[region]..@starts[region + 1]]
    proof visitors_are_in_order(self, region)
    for at, other in reverse visitors {
      invariant every i in at..visitors.size { is_near.get(visitors[i]) == true }

      if other <= column { break }
      is_near[other] = true
    }
  }

  var near = List<Size>.filled(@regions.size - column, 0), found: Size = 0
  for other in column + 1..@regions.size {
    invariant every j in 0..found {
      column < near[j] < other and every i in 0..j { near[i] < near[j] }
    }

    near[found] = other
    found += Int(is_near[other])
  }

  near.truncate(found)
  near
}
