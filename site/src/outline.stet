// The shape of a floe. Its corners are whole numbers of grains, so its area is exact, and so is the
// answer to whether a point is on it. That's what lets the rules of a split be proved.

// How many grains there are to one of the river's units of length.
pub const grains = 16

// An outline's `area` counts half squares of one grain, which keeps it a whole number.
pub const area_per_square_unit = 2 * grains * grains

pub const max_coordinate = 1_000_000
pub type Coordinate = Int where -max_coordinate <= it <= max_coordinate

pub data Point { x: Coordinate, y: Coordinate }
pub data Edge { from: Point, to: Point }

fn Edge.flipped(self) -> Edge { Edge { from: @to, to: @from } }

// This edge's term of the shoelace formula.
pub fn Edge.sweep(self) -> Int { @from.x * @to.y - @to.x * @from.y }

// Whether a ray that goes right from `point` crosses this edge.
fn Edge.is_right_of(self, point: Point) -> Bool {
  (low, high) = if @from.y < @to.y { (@from, @to) } else { (@to, @from) }
  low.y <= point.y < high.y
    and (point.x - low.x) * (high.y - low.y) < (high.x - low.x) * (point.y - low.y)
}

// The edges that lead from `start` to `end`, by way of each of the `stops`.
fn path(start: Point, stops: [Point], end: Point) -> List<Edge> {
  claim result.size == stops.size + 1
  claim result[0].from == start and result[stops.size].to == end
  claim every i in 1..result.size { result[i - 1].to == result[i].from }

  List.filled_by(stops.size + 1, i => Edge {
    from: if i == 0 { start } else { stops[i - 1] },
    to: if i == stops.size { end } else { stops[i] },
  })
}

// Each edge starts where the one before it ended, and the last one ends where the first starts.
spec fn is_ring(edges: [Edge]) -> Bool {
  edges.size > 0
    and edges[edges.size - 1].to == edges[0].from
    and every i in 1..edges.size { edges[i - 1].to == edges[i].from }
}

spec fn shoelace(edges: [Edge]) -> Int { edges.sum(edge => edge.sweep()) }

pub type Outline { pub readonly edges: List<Edge>, pub readonly area: Int }
  claim @area == shoelace(@edges) and @area > 0
  claim is_ring(@edges)

// The corners have to go clockwise on the screen, where y points down.
pub fn Outline.new(corners: [Point]) -> Outline {
  require corners.size > 0

  edges = path(corners[0], corners[1..], corners[0])
  if swept_by(edges) <= 0 { panic("these corners don't go clockwise round any area") }
  enclose(edges)
}

fn enclose(take edges: List<Edge>) -> Outline {
  proved require is_ring(edges) and shoelace(edges) > 0

  Outline { area: swept_by(edges), edges }
}

fn swept_by(edges: [Edge]) -> Int { edges.sum(edge => edge.sweep()) }

// A point is inside if a ray from it crosses the outline an odd number of times.
pub fn Outline.covers(self, point: Point) -> Bool { crossings(@edges, point) % 2 == 1 }

fn crossings(edges: [Edge], point: Point) -> Int { edges.count(edge => edge.is_right_of(point)) }

// The same path, walked from its other end.
fn retrace(edges: [Edge]) -> List<Edge> {
  claim result.size == edges.size
  claim every i, edge in result { edge == edges[edges.size - 1 - i].flipped() }
  claim shoelace(result) == -shoelace(edges)
  claim every point: Point { crossings(result, point) == crossings(edges, point) }

  edges.reversed().map(edge => edge.flipped())
}

// A crack runs from the outline's corner number `start` to its corner number `end`.
pub data Crack { start: Size, end: Size, bends: List<Point> } where start < end

// Whether this crack would leave some area on each side of it. No other crack can be used.
pub fn Outline.is_parted_by(self, crack: Crack) -> Bool {
  if crack.end >= @edges.size { return false }
  there = path(@edges[crack.start].from, crack.bends, @edges[crack.end].from)
  0 < swept_by(@edges[crack.start..crack.end]) - swept_by(there) < @area
}

pub fn Outline.split(self, crack: Crack) -> (Outline, Outline) {
  proved require @is_parted_by(crack)
  claim result.0.area + result.1.area == @area
  claim 0 < result.0.area < @area and 0 < result.1.area < @area

  // Whatever stood on the whole is now on one piece, and not on the other.
  claim every point: Point {
    if @covers(point) { result.0.covers(point) != result.1.covers(point) }
  }

  there = path(@edges[crack.start].from, crack.bends, @edges[crack.end].from)
  (before, between, after) =
    (@edges[..crack.start], @edges[crack.start..crack.end], @edges[crack.end..])
  spec new_edges = there
  (inner, outer) = (between + retrace(there), before + there + after)

  // Each old edge goes to one piece, and the crack goes to both, once in each direction.
  prove @edges == before + between + after
  prove every point: Point {
    crossings(inner, point) + crossings(outer, point)
      == crossings(@edges, point) + 2 * crossings(new_edges, point)
  }

  (enclose(inner), enclose(outer))
}

// The same two pieces, with the one that covers `point` first.
pub fn Outline.split_under(self, crack: Crack, point: Point) -> (Outline, Outline) {
  proved require @is_parted_by(crack)

  (first, second) = @split(crack)
  if first.covers(point) { (first, second) } else { (second, first) }
}
