// A piece of ice: its exact shape, where that lies on the river, and how much it can bear.
import math { tau }
import ./fracture { center_of, to_vec }
import ./outline { Crack, Outline, Point, area_per_square_unit }
import ./plane { Vec, direction, distance, vec }

// It takes a square of ice 20 units on a side to bear one kilogram.
pub const square_units_per_kilo = 400
pub const area_per_kilo = square_units_per_kilo * area_per_square_unit

// How fast the two sides of a new crack move apart.
const parting_speed = 30.0

// The position is that of the floe's middle. Speeds are by the second, and angles are in radians.
pub data Motion { position: Vec, angle: F64 = 0.0, velocity: Vec = vec(0, 0), spin: F64 = 0.0 }

// Where it will be after this long, if nothing pushes it.
pub fn Motion.after(self, seconds: F64) -> Motion {
  Motion { ..self, position: @position + @velocity * seconds, angle: @angle + @spin * seconds }
}

pub fn Motion.velocity_at(self, place: Vec) -> Vec {
  @velocity + (place - @position).perpendicular() * @spin
}

pub type Floe {
  pub readonly shape: Outline,
  // Its middle, in the shape's frame. Pieces keep the frame of the floe that they came from.
  pub readonly center: Vec,
  // A few corners, measured from the middle, that stand for the shape when floes bump.
  pub readonly hull: List<Vec>,
  pub readonly radius: F64,
  pub motion: Motion,
}

pub fn Floe.new(take shape: Outline, motion: Motion) -> Floe {
  claim identical(result.shape, shape)

  center = center_of(shape)
  corners = shape.edges.map(edge => to_vec(edge.from) - center)
  radius = corners.map(corner => corner.length()).max() else 0.0
  Floe { shape, center, hull: hull_of(corners), radius, motion }
}

// The corners that stick out furthest in each of sixteen directions.
fn hull_of(corners: [Vec]) -> List<Vec> {
  var hull = List<Vec>()
  for step in 0..16 {
    outward = direction(F64(step) * tau / 16.0)
    corner = corners.max_by(it => it.dot(outward)) else continue
    if hull.all(other => distance(other, corner) > 3.0) { hull.push(corner) }
  }

  hull
}

// The whole kilograms that ice of this area can bear.
pub fn capacity_of(area: Int) -> Int { area.floor_div(area_per_kilo) }

pub fn Floe.capacity(self) -> Int { capacity_of(@shape.area) }

pub fn Floe.bears(self, kilos: Int) -> Bool {
  claim result == (@shape.area >= kilos * area_per_kilo)

  @capacity() >= kilos
}

// Where a point of the shape is on the river, now or after coasting for a while.
pub fn Floe.to_river(self, spot: Vec, after: F64 = 0.0) -> Vec {
  motion = @motion.after(after)
  motion.position + (spot - @center).rotate(direction(motion.angle))
}

pub fn Floe.to_shape(self, place: Vec) -> Vec {
  @center + (place - @motion.position).rotate(direction(-@motion.angle))
}

// Cracks the floe in two. The first piece is the one under `paws`.
pub fn Floe.split(self, crack: Crack, paws: Point) -> (Floe, Floe) {
  proved require @shape.is_parted_by(crack)
  claim result.0.shape.area + result.1.shape.area == @shape.area
  claim if @shape.covers(paws) {
    result.0.shape.covers(paws) and not result.1.shape.covers(paws)
  }

  claim every point: Point {
    if @shape.covers(point) { result.0.shape.covers(point) != result.1.shape.covers(point) }
  }

  (hers, other) = @shape.split_under(crack, paws)
  (@piece(hers), @piece(other))
}

// A piece starts just where it was, and moves off from the middle of the whole. The smaller it is,
// the faster it goes.
fn Floe.piece(self, take shape: Outline) -> Floe {
  claim identical(result.shape, shape)

  position = @to_river(center_of(shape))
  outward = (position - @motion.position).normalize_or_zero()
  speed = parting_speed * (1.0 - F64(shape.area) / F64(@shape.area))
  Floe(shape, Motion { ..@motion, position, velocity: @motion.velocity + outward * speed })
}
