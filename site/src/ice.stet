// All the ice on the river. It can drift and it can crack, and nothing else ever happens to it.
import ./drift { drift }
import ./floe { Floe }
import ./fracture { crack_along, foothold, scramble, to_point, to_vec }
import ./outline { Crack, Point }
import ./plane { Vec, direction, distance, step_toward }
import ./river { River }

// A spot of ice, which moves with its floe: an index into the floes, and a point in that floe's
// shape. The one that's under her paws is called her footing.
pub data Spot { floe: Size, point: Point }

pub type Ice { pub readonly floes: List<Floe>, pub readonly starting_area: Int }
  // No ice is ever made or lost.
  claim @floes.sum(floe => floe.shape.area) == @starting_area

pub fn Ice.new(take floes: List<Floe>) -> Ice {
  Ice { starting_area: floes.sum(floe => floe.shape.area), floes }
}

pub fn Ice.is_under(self, spot: Spot) -> Bool {
  spot.floe < @floes.size and @floes[spot.floe].shape.covers(spot.point)
}

pub spec fn have_same_shapes(a: Ice, b: Ice) -> Bool {
  a.floes.size == b.floes.size
    and every i, floe in a.floes { identical(floe.shape, b.floes[i].shape) }
}

// `after` is `before` with the floe under this footing in two pieces, and every other shape as it
// was. Her paws are on the piece that keeps the index, and not on the new one.
pub spec fn is_split_under(before: Ice, after: Ice, footing: Spot) -> Bool {
  (whole, last) = (footing.floe, before.floes.size)
  before.is_under(footing)
    and after.floes.size == last + 1
    and after.floes[whole].shape.area + after.floes[last].shape.area
      == before.floes[whole].shape.area
    and after.is_under(footing)
    and not after.floes[last].shape.covers(footing.point)
    and every i, floe in before.floes { i == whole or identical(after.floes[i].shape, floe.shape) }
}

pub fn Ice.drift(edit self, river: River, time: F64, seconds: F64, steady: Int? = none) {
  claim have_same_shapes(self, old self) and @starting_area == old @starting_area

  drift(edit @floes, river, time, seconds, steady)
}

// The ice as `drift` would leave it. Claims use this to speak of the moment that she comes down.
pub fn Ice.drifted(self, river: River, time: F64, seconds: F64, steady: Int?) -> Ice {
  claim have_same_shapes(result, self)

  var later = copy self
  later.drift(river, time, seconds, steady: steady)
  later
}

pub fn Ice.set_spin(edit self, floe: Size, spin: F64) {
  claim have_same_shapes(self, old self) and @starting_area == old @starting_area

  @floes[floe].motion.spin = spin
}

// Where a spot is on the river, now or after its floe has coasted for a while.
pub fn Ice.place_of(self, spot: Spot, after: F64 = 0.0) -> Vec {
  @floes[spot.floe].to_river(to_vec(spot.point), after: after)
}

// Where she'd get a grip if she came down at `place`. Between two floes, she goes for the larger.
pub fn Ice.footing_at(self, place: Vec) -> Spot? {
  claim if result is some(footing) { @is_under(footing) }

  var best: Spot? = none, best_area = 0
  for i, floe in @floes {
    if distance(place, floe.motion.position) > floe.radius + scramble { continue }
    paws = foothold(floe.shape, floe.to_shape(place)) else continue
    if floe.shape.area > best_area {
      (best, best_area) = (Spot { floe: i, point: paws }, floe.shape.area)
    }
  }

  best
}

// The crack from a leap that starts at `takeoff`, and lands on this footing `after` seconds from
// now.
pub fn Ice.crack_from(self, takeoff: Vec, footing: Spot, after: F64 = 0.0) -> Crack? {
  claim if result is some(crack) { @floes[footing.floe].shape.is_parted_by(crack) }

  floe = @floes[footing.floe]
  heading = try (@place_of(footing, after: after) - takeoff).normalize()
  crack_along(floe.shape, footing.point, heading.rotate(direction(-floe.motion.after(after).angle)))
}

// Splits a floe. The piece under her paws keeps its index, and the other piece goes last.
pub fn Ice.split(edit self, footing: Spot, crack: Crack) {
  proved require @is_under(footing)
  proved require @floes[footing.floe].shape.is_parted_by(crack)
  spec before = old @floes
  claim @floes.size == before.size + 1 and @starting_area == old @starting_area
  claim @floes[footing.floe].shape.area + @floes[before.size].shape.area
    == before[footing.floe].shape.area
  claim @is_under(footing) and not @floes[before.size].shape.covers(footing.point)
  claim every i, floe in before { i == footing.floe or identical(@floes[i], floe) }

  // Whatever else lay on that floe is now on just one of its pieces.
  claim every point: Point {
    if before[footing.floe].shape.covers(point) {
      @floes[footing.floe].shape.covers(point) != @floes[before.size].shape.covers(point)
    }
  }

  (hers, other) = @floes[footing.floe].split(crack, footing.point)
  @floes[footing.floe] = hers
  @floes.push(other)
}

// A step toward a point of the same floe. She stays put if it would take her off the ice.
pub fn Ice.step_from(self, footing: Spot, goal: Vec, length: F64) -> Spot {
  claim result.floe == footing.floe
  claim if @is_under(footing) { @is_under(result) }

  next = Spot { ..footing, point: to_point(step_toward(to_vec(footing.point), goal, length)) }
  if @is_under(next) { next } else { footing }
}
