test "a level starts with the floes that its row promises, afloat and ready to play" {
  level = each(Level.all)
  game = level.start()
  capacities = game.ice.floes.map(floe => F64(floe.capacity()))
  expect capacities.size == level.floes + brash_count
  expect capacities[0].is_near(level.most, 2.0)
    and capacities[level.floes - 1].is_near(level.least, 2.0)
  expect capacities[level.floes..].all(capacity => capacity < 6.0)
  expect game.ice.floes.all(floe => game.river.bank_at(floe.motion.position) is none)
  expect game.can_leap()
}

test "each level leads to the next, until the last" {
  expect Level.first_thaw.next() == :alder_bend and Level.last_ice.next() is none
}
