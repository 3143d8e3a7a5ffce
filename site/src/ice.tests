import math { pi }
import ./floe { slab }
import ./plane { vec }

fn footing(ice: Ice, x: F64, y: F64) -> Spot {
  ice.footing_at(vec(x, y)) else panic("there's no footing")
}

test "she finds the floe that's under her, the larger of two, or none in open water" {
  ice = Ice([slab(40, 40, vec(0, 0)), slab(100, 40, vec(71, 0))])
  expect footing(ice, 5, 5).floe == 0
  expect distance(ice.place_of(footing(ice, 5, 5)), vec(5, 5)) < 0.1
  expect footing(ice, 20.5, 0).floe == 1
  expect ice.footing_at(vec(0, 40)) is none
}

test "the crack follows the leap across the river, whichever way the floe has turned" {
  var ice = Ice([slab(100, 100, vec(0, 0), angle: each(0.0, pi / 2.0, pi, -pi / 2.0))])
  landing = footing(ice, 0, -28)
  ice.split(landing, ice.crack_from(vec(-200, -28), landing) else panic("there's no crack"))
  expect distance(ice.floes[0].motion.position, vec(0, 10)) < 1.5
  expect distance(ice.floes[1].motion.position, vec(0, -40)) < 1.5
}

test "the crack follows the leap on a floe that lies at a slant" {
  ice = Ice([slab(100, 100, vec(0, 0), angle: each(0.4, 2.0, -1.0))])
  landing = footing(ice, 0, -20)
  crack = ice.crack_from(vec(-200, -20), landing) else panic("there's no crack")
  expect crack.bends.size > 12
  for bend in crack.bends {
    expect ice.floes[0].to_river(to_vec(bend)).y.is_near(-22.0, 3.1)
  }
}

test "she won't step off her floe" {
  ice = Ice([slab(40, 40, vec(0, 0))])
  start = footing(ice, 0, 0)
  expect ice.step_from(start, vec(90, 20), 10).point == to_point(vec(30, 20))
  expect ice.step_from(start, vec(90, 20), 30) == start
}
