fn ring(corners: [(Coordinate, Coordinate)]) -> Outline {
  Outline(corners.map(((x, y)) => Point { x, y }))
}

fn square() -> Outline { ring([(0, 0), (10, 0), (10, 10), (0, 10)]) }

test "an area counts half squares, wherever the shape lies" {
  expect square().area == 200
  expect ring([(-50, 7), (-46, 7), (-50, 10)]).area == 12
}

test "a square covers the points inside it and no others" {
  (x, y) = (each(-2..13), each(-2..13))
  expect square().covers(Point { x, y }) == (0 <= x < 10 and 0 <= y < 10)
}

test "a notch isn't covered" {
  notched = ring([(0, 0), (10, 0), (10, 10), (5, 3), (0, 10)])
  expect notched.covers(Point { x: 1, y: 6 }) and notched.covers(Point { x: 9, y: 6 })
  expect not notched.covers(Point { x: 5, y: 6 })
}

test "a bent crack gives one piece what it takes from the other" {
  (upper, lower) = square().split(Crack { start: 0, end: 2, bends: [Point { x: 7, y: 3 }] })
  expect (upper.area, lower.area) == (60, 140)
  expect lower.covers(Point { x: 6, y: 4 }) and not upper.covers(Point { x: 6, y: 4 })
  expect upper.covers(Point { x: 9, y: 1 }) and not lower.covers(Point { x: 9, y: 1 })
}

test "a crack can't be used if it leaves a piece with no area, or with less than none" {
  expect square().is_parted_by(Crack { start: 0, end: 1, bends: [Point { x: 5, y: 1 }] })

  // These run along a side, outside that side, all round the other sides, and to no corner.
  expect not square().is_parted_by(Crack { start: 0, end: 1, bends: [Point { x: 5, y: 0 }] })
  expect not square().is_parted_by(Crack { start: 0, end: 1, bends: [Point { x: 5, y: -1 }] })
  expect not square().is_parted_by(Crack { start: 0, end: 3, bends: [] })
  expect not square().is_parted_by(Crack { start: 0, end: 4, bends: [] })
}
