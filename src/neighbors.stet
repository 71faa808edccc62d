// Finds the columns that could share a value with a given one, so that no other pair is looked at.
// The codes are cut into regions, and columns that have none in common share no code.
import parallel
import ./overlap { CodeCounts }
import ./rising { Rising }

const region_bits = 10

// The columns with a code in region r are `visitors[starts[r]..starts[r + 1]]`, in order.
pub type Neighbors { regions: List<List<u32>>, starts: List<Size>, visitors: List<u32> }

pub fn Neighbors.of(columns: [CodeCounts]) -> Neighbors {
  regions = parallel.map(columns, column => regions_of(column.codes))
  region_count = Int(regions.filter_map(own => own.last()).max() else 0) + 1
  var starts = List<Size>.filled(region_count + 1, 0)
  for own in regions {
    for region in own { starts[region + 1] += 1 }
  }

  for region in 0..region_count { starts[region + 1] += starts[region] }

  var visitors = List.filled(starts[region_count], u32(0)), next_place = copy starts
  for column, own in regions {
    for region in own {
      visitors[next_place[region]] = u32(column)
      next_place[region] += 1
    }
  }

  Neighbors { regions, starts, visitors }
}

fn regions_of(codes: Rising) -> List<u32> {
  var regions = List<u32>(), at: Size = 0
  while at < codes.size() {
    region = codes.at(at) >> region_bits
    regions.push(region)
    at = codes.position_of(at, (Int(region) + 1) << region_bits)
  }

  regions
}

// Returns, in order, every later column that shares a value with `column`, and some that don't.
pub fn Neighbors.after(self, column: Size) -> List<Size> {
  if @regions[column].is_empty() { return [] }
  var is_near = List.filled(@regions.size, false)
  for region in @regions[column] {
    for other in reverse @visitors[@starts[region]..@starts[region + 1]] {
      if other <= column { break }
      is_near[other] = true
    }
  }

  var near = List<Size>.filled(@regions.size - column, 0), found: Size = 0
  for other in column + 1..@regions.size {
    near[found] = other
    found += Int(is_near[other])
  }

  near.truncate(found)
  near
}
