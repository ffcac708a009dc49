// The map: dig boundaries, buried lines, and whether they meet.

// In metres. The range keeps the products in `side` within an Int.
pub type Coordinate = Int where -1_000_000_000 <= it <= 1_000_000_000

pub data Point { x: Coordinate, y: Coordinate }

// A rectangle, which includes its edges.
pub data Boundary { west: Coordinate, south: Coordinate, east: Coordinate, north: Coordinate }
  where west <= east and south <= north

// A straight run of pipe or cable.
pub data Line { from: Point, to: Point }

// Returns the rectangle that has these two opposite corners.
pub fn Boundary.between(a: Point, b: Point) -> Boundary {
  claim every point in [a, b] {
    result.west <= point.x <= result.east and result.south <= point.y <= result.north
  }

  claim [a.x, b.x].has(result.west) and [a.x, b.x].has(result.east)
  claim [a.y, b.y].has(result.south) and [a.y, b.y].has(result.north)

  Boundary { west: min(a.x, b.x), south: min(a.y, b.y), east: max(a.x, b.x), north: max(a.y, b.y) }
}

// Whether the point that is `part / whole` of the way along the line is within the boundary.
pub spec fn is_within_at(line: Line, boundary: Boundary, part: Int, whole: Int) -> Bool {
  x = line.from.x * whole + (line.to.x - line.from.x) * part
  y = line.from.y * whole + (line.to.y - line.from.y) * part
  whole > 0
    and 0 <= part <= whole
    and boundary.west * whole <= x <= boundary.east * whole
    and boundary.south * whole <= y <= boundary.north * whole
}

// This is positive to the left of the line, negative to its right, and zero in line with it.
fn Line.side(self, x: Coordinate, y: Coordinate) -> Int {
  (@to.x - @from.x) * (y - @from.y) - (@to.y - @from.y) * (x - @from.x)
}

// A line misses a rectangle only if it lies beyond one of the edges, or passes all four corners on
// the same side.
pub fn Line.touches(self, boundary: Boundary) -> Bool {
  Boundary { west, south, east, north } = boundary
  if max(@from.x, @to.x) < west or min(@from.x, @to.x) > east { return false }
  if max(@from.y, @to.y) < south or min(@from.y, @to.y) > north { return false }

  sides = [@side(west, south), @side(west, north), @side(east, south), @side(east, north)]
  not sides.all(side => side > 0) and not sides.all(side => side < 0)
}

// No line is overlooked if any point of it is within the boundary.
pub proof fn no_line_is_overlooked(line: Line, boundary: Boundary, part: Int, whole: Int) {
  require is_within_at(line, boundary, part, whole)
  claim line.touches(boundary)
}
