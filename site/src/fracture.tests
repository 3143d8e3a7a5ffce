import random { Rng }
import ./level { Level }
import ./outline { Coordinate, area_per_square_unit }

// It's 120 wide and 60 high, and its middle is at (60, 30).
fn slab(roughness: F64 = 0.0) -> Outline {
  outline_through([vec(0, 0), vec(120, 0), vec(120, 60), vec(0, 60)], roughness: roughness)
}

fn square_units(shape: Outline) -> F64 { F64(shape.area) / F64(area_per_square_unit) }

// The piece that she's on after landing at `aim`, and then the other one.
fn pieces(shape: Outline, aim: Vec, heading: Vec) -> (Outline, Outline) {
  paws = foothold(shape, aim) else panic("there's no foothold")
  (a, b) = shape.split(crack_along(shape, paws, heading) else panic("there's no crack"))
  if a.covers(paws) { (a, b) } else { (b, a) }
}

test "a slab has the area and the middle of its rectangle" {
  expect square_units(slab()) == 7200.0
  expect distance(center_of(slab()), vec(60, 30)) < 1e-9
}

test "her paws go where she aimed, or just inside the rim if she nearly missed" {
  expect foothold(slab(), vec(50, 20)) == to_point(vec(50, 20))
  expect foothold(slab(), vec(50, -4)) == to_point(vec(50, 4))
  expect foothold(slab(), vec(50, -5)) is none
}

test "a landing in the middle halves the slab, and one near a side shaves that side off" {
  (half, _) = pieces(slab(), vec(60, 30), vec(1, 0))
  expect square_units(half).is_near(32.0 * 120.0, 100.0)

  (most, shaving) = pieces(slab(), vec(60, 8), vec(1, 0))
  expect square_units(most).is_near(54.0 * 120.0, 100.0)
  expect center_of(shaving).y < 4.0
}

test "the same spot cracks another way if she comes from another side" {
  (most, end) = pieces(slab(), vec(20, 30), vec(0, -1))
  expect square_units(most).is_near(102.0 * 60.0, 100.0)
  expect distance(center_of(end), vec(9, 30)) < 1.0
}

fn do_cross(a: Edge, b: Edge) -> Bool { straddles(a, b) and straddles(b, a) }

fn straddles(line: Edge, other: Edge) -> Bool {
  (start, span) = (to_vec(line.from), to_vec(line.to) - to_vec(line.from))
  span.cross(to_vec(other.from) - start) * span.cross(to_vec(other.to) - start) < 0.0
}

fn is_untangled(shape: Outline) -> Bool {
  shape.edges.all(a => not shape.edges.any(b => do_cross(a, b)))
}

// Lands on `paws`, checks the crack and its pieces, and gives her piece and then the other.
fn checked_pieces(shape: Outline, paws: Point, heading: Vec) -> (Outline, Outline) {
  crack = crack_along(shape, paws, heading) else panic("there's no crack")
  ends = [shape.edges[crack.start].from, shape.edges[crack.end].from]
  for point in crack.bends + ends {
    expect heading.cross(to_vec(point) - to_vec(paws)).abs() < 8.0
  }

  (hers, other) = shape.split_under(crack, paws)
  expect hers.area > 0 and other.area > 0
  expect is_untangled(hers) and is_untangled(other)
  expect crack.bends.all(bend => shape.covers(bend))
  (hers, other)
}

type Degrees = Int where 0 <= it < 360

test "each foothold cracks along the leap, into two real pieces, however often it's done" (
  landings: [(u8, u8, Degrees); 6],
) {
  var shape = slab(roughness: 2.0)
  for (corner, inward, degrees) in landings {
    rim = to_vec(shape.edges[Int(corner) % shape.edges.size].from)
    paws = foothold(shape, rim.mix(center_of(shape), F64(inward) / 255.0)) else continue
    (hers, _) = checked_pieces(shape, paws, direction(F64(degrees).to_radians()))
    expect hers.area * 5 > shape.area * 2
    shape = hers
  }
}

test "so does each foothold on a river's own floes, until they're worn down to scraps" (
  level: Level,
  floe_number: u8,
  seed: Int,
) {
  floes = level.start().ice.floes
  var rng = random.new(seed), pile: List<Outline> = [floes[Int(floe_number) % floes.size].shape]
  while pile.pop() is some(shape) {
    paws = random_foothold(edit rng, shape) else {
      // Ice with no room for her paws counts as water, so it had better be too small to bear her.
      expect square_units(shape) < 6.0 * 400.0
      continue
    }

    (hers, other) = checked_pieces(shape, paws, direction(rng.float() * tau))
    pile.extend([hers, other])
  }
}

// Half of the tries are at the very rim, where a crack is most likely to go wrong.
fn random_foothold(edit rng: Rng, shape: Outline) -> Point? {
  for _ in 0..10 {
    rim = to_vec(shape.edges[rng.below(shape.edges.size)].from)
    inward = if rng.below(2) == 0 { 0.0 } else { rng.float() }
    if foothold(shape, rim.mix(center_of(shape), inward)) is some(paws) { return paws }
  }

  none
}

test "a crack that grazes a rough rim doesn't cut through it" {
  shape = slab(roughness: 2.0)
  (hers, other) =
    pieces(shape, vec(each(6.0, 30.0, 100.0), 1), direction(F64(each(-8..=8)) / 100.0))
  expect is_untangled(hers) and is_untangled(other) and other.area > 0
}

test "a scrap cracks even if one corner is the nearest to both ends of the crack" {
  corners: [(Coordinate, Coordinate)] = [
    (-558, -85), (-580, -3), (-566, 95), (-661, 80), (-692, 96), (-773, 43), (-772, 12),
    (-696, -47), (-621, -106),
  ]
  scrap = Outline(corners.map(((x, y)) => Point { x, y }))
  paws = Point { x: -644, y: 14 }
  expect foothold(scrap, to_vec(paws)) == paws
  _ = checked_pieces(scrap, paws, direction(1.21))
}
