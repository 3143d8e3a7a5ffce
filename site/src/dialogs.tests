import ./floe { slab }
import ./game { game_with, won_after }
import ./plane { vec }

test "the result gives the game's own figures" {
  expect summary(:all_home, won_after(19, 1)) == "It took 19 leaps and 1 swim."
  stranded = game_with([slab(60, 60, vec(0, 0))], litter: [:pip, :rowan])
  expect summary(:too_little_ice, stranded)
    .starts_with("Cubs home: 0 of 2. No floe is left that bears 10 kg.")
}
