// Where a fox can get a grip on an outline, and where it cracks when she does. Everything here is
// in the outline's own frame, which drifts and turns with its floe.
import math { tau }
import ./outline { Crack, Edge, Outline, Point, grains, max_coordinate }
import ./plane { Vec, direction, distance, distance_to_segment, scatter, vec }

// A crack has to end at a corner, so outlines have a corner about this often, even along a side.
pub const corner_spacing = 6.0

// Her paws need this much ice all round them.
const paw_room = 4.0

// The crack passes this close beside her paws, so that they're plainly on one piece.
const crack_offset = 2.0
const widest_zigzag = 3.0

// In steps of `corner_spacing`, this is further than right across the river.
const longest_run = 200

pub fn to_vec(point: Point) -> Vec { vec(F64(point.x), F64(point.y)) / F64(grains) }

pub fn to_point(v: Vec) -> Point {
  scaled = v * F64(grains)
  Point {
    x: scaled.x.round().to_int_clamped(-max_coordinate, max_coordinate),
    y: scaled.y.round().to_int_clamped(-max_coordinate, max_coordinate),
  }
}

// The point that the shape would balance on.
pub fn center_of(shape: Outline) -> Vec {
  var moment = vec(0, 0)
  for edge in shape.edges {
    moment += (to_vec(edge.from) + to_vec(edge.to)) * F64(edge.sweep())
  }

  moment / (3.0 * F64(shape.area))
}

fn distance_to_rim(shape: Outline, spot: Vec) -> F64 {
  var nearest = F64.infinity()
  for edge in shape.edges {
    nearest = min(nearest, distance_to_segment(spot, to_vec(edge.from), to_vec(edge.to)))
  }

  nearest
}

// How far her paws may come down from where she aimed.
pub const scramble = 2 * paw_room

// The nearest place to `aim` with room for her paws. A leap that only just misses still finds one.
pub fn foothold(shape: Outline, aim: Vec) -> Point? {
  claim if result is some(spot) { shape.covers(spot) }

  for stretch in [0.0, paw_room, scramble] {
    for eighth in 0..8 {
      spot = to_point(aim + direction(F64(eighth) * tau / 8.0) * stretch)
      if shape.covers(spot) and distance_to_rim(shape, to_vec(spot)) >= paw_room { return spot }
    }
  }

  none
}

// The crack that's made by landing on `paws`, while travelling along the unit vector `heading`. It
// passes on the side of her that's away from the middle, so clipping an edge only shaves it off.
pub fn crack_along(shape: Outline, paws: Point, heading: Vec) -> Crack? {
  claim if result is some(crack) { shape.is_parted_by(crack) }

  across = heading.perpendicular()
  side = if across.dot(center_of(shape) - to_vec(paws)) > 0.0 { -1.0 } else { 1.0 }
  origin = to_vec(paws) + across * (side * crack_offset)
  behind = try run_to_rim(shape, origin, -heading)
  ahead = try run_to_rim(shape, origin, heading)
  if behind.corner == ahead.corner { return none }

  (first, second) = if behind.corner < ahead.corner { (behind, ahead) } else { (ahead, behind) }
  bends = first.bends.reversed() + [to_point(origin)] + second.bends
  crack = Crack { start: first.corner, end: second.corner, bends }
  if shape.is_parted_by(crack) { crack } else { none }
}

// Half of a crack, from beside her paws out to a corner.
data Run { bends: List<Point>, corner: Size }

fn run_to_rim(shape: Outline, origin: Vec, heading: Vec) -> Run? {
  claim if result is some(run) { run.corner < shape.edges.size }

  var bends = List<Point>(), tip = to_point(origin)
  for step in 1..longest_run {
    next = bend_at(shape, origin, heading, F64(step))
    if shape.edges.any(edge => blocks(edge, tip, next)) { break }
    bends.push(next)
    tip = next
  }

  // It ends ahead of where it began, or else on a scrap both halves could end at the same corner.
  wanted = to_vec(tip) + heading * (corner_spacing / 2.0)
  corner = try nearest_corner(shape, tip, wanted, it => heading.dot(it - origin) > 0.0)
  Run { bends, corner }
}

// A crack strays a little from its line, though less so by her paws and close to the rim.
fn bend_at(shape: Outline, origin: Vec, heading: Vec, step: F64) -> Point {
  on_line = origin + heading * (step * corner_spacing)
  room = min(step - 1.0, distance_to_rim(shape, on_line) / 3.0)
  stray = wander(step / 2.0, F64(shape.edges.size) + heading.x.sign()) * min(room, widest_zigzag)
  to_point(on_line + heading.perpendicular() * stray)
}

// A corner that's hidden behind another part of the rim won't do, or the pieces would be tangled.
fn nearest_corner(
  shape: Outline,
  seen_from: Point,
  wanted: Vec,
  is_ahead: fn(Vec) -> Bool,
) -> Size? {
  claim if result is some(corner) { corner < shape.edges.size }

  var nearest: Size? = none, least = F64.infinity()
  for i, edge in shape.edges {
    gap = distance(to_vec(edge.from), wanted)
    if gap < least and is_ahead(to_vec(edge.from)) and is_in_sight(shape, seen_from, edge.from) {
      (nearest, least) = (i, gap)
    }
  }

  nearest
}

fn is_in_sight(shape: Outline, from: Point, corner: Point) -> Bool {
  shape.edges.all(
    edge => edge.from == corner or edge.to == corner or not blocks(edge, from, corner)
  )
}

// Whether the way from one point to another crosses this edge, or touches it.
fn blocks(edge: Edge, from: Point, to: Point) -> Bool {
  way = Edge { from, to }
  side_of(way, edge.from) != side_of(way, edge.to) and side_of(edge, from) != side_of(edge, to)
}

// This is 1 on one side of the edge's line, -1 on the other, and 0 on it.
fn side_of(edge: Edge, point: Point) -> Int {
  (from, to) = (edge.from, edge.to)
  ((to.x - from.x) * (point.y - from.y) - (to.y - from.y) * (point.x - from.x)).clamp(-1, 1)
}

// A jagged line between -1 and 1, which turns at each whole number.
pub fn wander(along: F64, seed: F64) -> F64 {
  (before, after) = (scatter(along.floor(), seed), scatter(along.floor() + 1.0, seed))
  (before + (after - before) * along.floor_mod(1.0)) * 2.0 - 1.0
}

// An outline through these corners, with more corners between them that stray by up to `roughness`.
pub fn outline_through(corners: [Vec], roughness: F64 = 0.0) -> Outline {
  var points = List<Point>()
  for i, from in corners {
    to = corners[(i + 1) % corners.size]
    across = (to - from).normalize_or_zero().perpendicular()
    count = (distance(from, to) / corner_spacing).ceil().to_int_clamped(1, 1000)
    for step in 0..count {
      share = F64(step) / F64(count)
      stray = wander(F64(step) / 2.0, from.x) * roughness * 4.0 * share * (1.0 - share)
      points.push(to_point(from.mix(to, share) + across * stray))
    }
  }

  Outline(points)
}
