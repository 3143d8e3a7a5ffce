import ./floe { slab }
import ./river { Current }

const still = River { half_width: 400.0, current: :wheel, speed: 0.0 }

fn run(edit floes: List<Floe>, river: River, seconds: Int, steady: Int? = none) {
  for step in 0..seconds * 20 { drift(edit floes, river, F64(step) * 0.05, 0.05, steady) }
}

test "a wheel carries ice upstream by the den, and down by the cubs" {
  var floes: List<Floe> = [slab(40, 40, vec(-300, 0)), slab(40, 40, vec(300, 0))]
  run(edit floes, River { ..still, speed: 30.0 }, 3)
  expect floes[0].motion.position.y < -20.0 and floes[1].motion.position.y > 20.0
}

test "floes that overlap are pushed apart, and the small one gives way" {
  var floes: List<Floe> = [slab(120, 120, vec(0, 0)), slab(40, 40, vec(74, 0))]
  run(edit floes, still, 4)
  expect contact_between(body_of(floes[0]), body_of(floes[1])) is none
  expect -10.0 < floes[0].motion.position.x < 0.0 and floes[1].motion.position.x > 80.0
}

test "a steady floe shoves another aside without being slowed" {
  var floes: List<Floe> = [slab(40, 40, vec(0, 0)), slab(100, 100, vec(80, 0))]
  floes[0].motion.velocity = vec(20, 0)
  run(edit floes, still, 2, steady: 0)
  expect distance(floes[0].motion.position, vec(40, 0)) < 1e-6
  expect floes[1].motion.position.x > 105.0
}

test "in any current, crowded ice stays in the pool and never picks up a wild speed" {
  river = River { half_width: 300.0, current: each(Current.all), speed: 45.0 }
  var floes = List.filled_by(
    20,
    i => slab(90, 20.0 + F64(i) * 4.0, vec(F64(i % 4) * 110.0 - 165.0, F64(i / 4) * 110.0 - 220.0)),
  )
  for step in 0..1200 {
    drift(edit floes, river, F64(step) * 0.05, 0.05, none)
    for floe in floes {
      place = floe.motion.position
      expect river.bank_at(place) is none and place.y.abs() < half_length
      expect floe.motion.velocity.length() < 100.0
    }
  }
}
