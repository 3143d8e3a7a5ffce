// Positions and directions on the river, seen from above. The y axis points downstream, which is
// down a wide screen, so angles grow clockwise.
import math { pi, tau }
import vectors

pub type Vec = vectors.Vec2<F64>

pub fn vec(x: F64, y: F64) -> Vec { Vec { x, y } }

// The vector of length 1 at this angle from the x axis.
pub fn direction(angle: F64) -> Vec { vec(angle.cos(), angle.sin()) }

pub fn angle_of(v: Vec) -> F64 { v.y.atan2(v.x) }

pub fn distance(a: Vec, b: Vec) -> F64 { (b - a).length() }

// The shortest turn from one angle to another, which is positive if it's clockwise.
pub fn turn_between(from: F64, to: F64) -> F64 { (to - from + pi).floor_mod(tau) - pi }

// Where a step toward `goal` ends. It stops at the goal, and never passes it.
pub fn step_toward(from: Vec, goal: Vec, step: F64) -> Vec {
  gap = distance(from, goal)
  if gap <= step { goal } else { from.mix(goal, step / gap) }
}

pub fn distance_to_segment(point: Vec, start: Vec, end: Vec) -> F64 {
  span = end - start
  along = (point - start).dot(span) / max(span.length_squared(), 1e-9)
  distance(point, start.mix(end, along.clamp(0.0, 1.0)))
}

// A number from 0 to 1 that looks random, but is always the same for the same arguments.
pub fn scatter(a: F64, b: F64) -> F64 {
  ((a * 12.9898 + b * 78.233).sin() * 43758.5453).floor_mod(1.0)
}

expect turn_between(0.1, tau - 0.1).is_near(-0.2, 1e-9)
expect step_toward(vec(0, 0), vec(6, 8), 5) == vec(3, 4)
expect step_toward(vec(0, 0), vec(6, 8), 11) == vec(6, 8)
expect distance_to_segment(vec(5, 3), vec(0, 0), vec(10, 0)) == 3.0
expect distance_to_segment(vec(13, 4), vec(0, 0), vec(10, 0)) == 5.0
