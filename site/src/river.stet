// The pool that the fox has to cross. Its middle is at (0, 0), with her den to the left and her
// cubs to the right. A line of rocks at each end keeps the ice in, so no new ice ever arrives.
import math { pi }
import ./plane { Vec, distance, vec }

// From the middle of the pool to the rocks at either end.
pub const half_length = 320.0

// `side` is the sign of x on that bank.
pub table Bank | side: F64 {
  home         | -1.0
  far          | 1.0
}

// How many eddies there are across the pool, and how many along it.
pub table Current | across: F64 | along: F64 {
  wheel           | 1.0         | 1.0
  back_eddies     | 2.0         | 1.0
  conveyor        | 1.0         | 2.0
  clover          | 2.0         | 2.0
}

pub data River { half_width: F64, current: Current, speed: F64 }

// The x of the water's edge. The pool is widest in the middle, and each bank has its own bays.
pub fn River.shore(self, bank: Bank, y: F64) -> F64 {
  narrowing = 34.0 * (1.0 - (y.clamp(-half_length, half_length) / half_length * pi).cos())
  bays = 11.0 * (y / 57.0 + bank.side * 2.0).sin() + 4.0 * (y / 21.0 + bank.side).sin()
  bank.side * (@half_width - narrowing + bays)
}

// How far a place is from the water's edge. It's negative out on the river.
pub fn River.inland(self, bank: Bank, place: Vec) -> F64 {
  (place.x - @shore(bank, place.y)) * bank.side
}

pub fn River.bank_at(self, place: Vec) -> Bank? {
  Bank.all.first_where(bank => @inland(bank, place) >= 0.0)
}

// A step from one place on a bank toward another. A straight line could cut across a bay, so this
// follows the shore, and is never nearer to the water than both places are.
pub fn River.step_along(self, bank: Bank, from: Vec, goal: Vec, step: F64) -> Vec {
  gap = distance(from, goal)
  if gap <= step { return goal }

  // Here x is the distance inland, which makes the shore straight.
  next = vec(@inland(bank, from), from.y).mix(vec(@inland(bank, goal), goal.y), step / gap)
  vec(@shore(bank, next.y) + bank.side * next.x, next.y)
}

// The water's velocity. A second pattern swells and fades, so that no floe keeps to one orbit.
pub fn River.flow(self, place: Vec, time: F64) -> Vec {
  swell = 0.45 * (time / 7.0).sin()
  steady = @eddies(place, @current.across, @current.along)
  (steady + @eddies(place, @current.across + 1.0, @current.along) * swell) * @speed
}

// A grid of eddies, which never piles water up and never runs through the pool's sides.
fn River.eddies(self, place: Vec, across: F64, along: F64) -> Vec {
  (waves_x, waves_y) = (across / @half_width, along / half_length)
  x = (place.x + @half_width) * waves_x * pi / 2.0
  y = (place.y + half_length) * waves_y * pi / 2.0
  vec(waves_y * x.sin() * y.cos(), -waves_x * x.cos() * y.sin()) / max(waves_x, waves_y)
}

// A place to stand on the bank, just back from the water.
pub fn River.lookout(self, bank: Bank, y: F64) -> Vec { vec(@shore(bank, y) + bank.side * 24.0, y) }
