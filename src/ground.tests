fn line(x1: Coordinate, y1: Coordinate, x2: Coordinate, y2: Coordinate) -> Line {
  Line { from: Point { x: x1, y: y1 }, to: Point { x: x2, y: y2 } }
}

const plot = Boundary { west: 0, south: 0, east: 10, north: 10 }

expect Boundary.between(Point { x: 10, y: 0 }, Point { x: 0, y: 10 }) == plot

test "a line that crosses, lies inside or grazes the boundary touches it" {
  expect line(-5, 5, 15, 5).touches(plot)
  expect line(2, 2, 3, 3).touches(plot)
  expect line(10, -5, 10, 15).touches(plot)
  expect line(5, 15, 15, 5).touches(plot)
}

test "a line that stops short or passes a corner doesn't" {
  expect not line(-5, 5, -1, 5).touches(plot)
  expect not line(6, 15, 15, 6).touches(plot)
}

test "the edges of the map don't overflow" {
  far = 1_000_000_000
  corner = Boundary { west: far, south: -far, east: far, north: -far }
  expect not line(-far, -far, far, far).touches(corner)
  expect line(-far, far, far, -far).touches(corner)
}

// On a grid that is 4 wide, a line crosses a grid line only at a multiple of 1/12 of its length.
test "every line on a small grid agrees with a walk along it" {
  points = List.filled_by(25, n => Point { x: n % 5, y: n / 5 })
  steps = List.filled_by(13, n => n)
  for from in points {
    for to in points {
      for corner in points {
        area = Boundary.between(Point { x: 1, y: 2 }, corner)
        is_met = steps.any(step => {
          x = from.x * 12 + (to.x - from.x) * step
          y = from.y * 12 + (to.y - from.y) * step
          area.west * 12 <= x <= area.east * 12 and area.south * 12 <= y <= area.north * 12
        })

        expect Line { from, to }.touches(area) == is_met
      }
    }
  }
}
