import math { pi }
import ./fracture { crack_along, to_point }

test "a floe bears a kilogram for every 400 square units, and no more" {
  exact = slab(60, 40, vec(0, 0))
  expect exact.capacity() == 6 and exact.bears(6) and not exact.bears(7)
  expect not slab(60, 39.9, vec(0, 0)).bears(6)
}

test "a point of the shape turns and drifts with its floe" {
  var floe = slab(60, 40, vec(100, 200), angle: pi / 2.0)
  expect distance(floe.to_river(vec(60, 20)), vec(100, 230)) < 1e-9
  expect distance(floe.to_shape(vec(100, 230)), vec(60, 20)) < 1e-9

  floe.motion = Motion { ..floe.motion, velocity: vec(5, 0), spin: pi / 4.0 }
  expect distance(floe.to_river(vec(60, 20), after: 2.0), vec(80, 200)) < 1e-9
}

test "the pieces start where they were, and move apart with the smaller going faster" {
  floe = slab(120, 60, vec(100, 200), angle: 1.0)
  paws = to_point(vec(60, 12))
  crack = crack_along(floe.shape, paws, vec(1, 0)) else panic("there's no crack")
  (hers, shaving) = floe.split(crack, paws)

  expect (floe.capacity(), hers.capacity(), shaving.capacity()) == (18, 15, 2)
  for piece in [hers, shaving] {
    expect distance(piece.to_river(vec(60, 12)), floe.to_river(vec(60, 12))) < 1e-9
  }

  apart = shaving.motion.position - hers.motion.position
  expect shaving.motion.velocity.dot(apart) > 0.0 and hers.motion.velocity.dot(apart) < 0.0
  expect shaving.motion.velocity.length() > hers.motion.velocity.length()
}
