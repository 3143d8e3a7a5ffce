import ./attempt { won }
import ./floe { slab }
import ./game { game_with }
import ./plane { vec }

test "the result gives the game's own figures" {
  expect summary(:all_home, won(19, 1)) == "It took 19 leaps and 1 swim."
  stranded = Attempt(game_with([slab(60, 60, vec(0, 0))], litter: [:pip, :rowan]))
  expect summary(:too_little_ice, stranded)
    .starts_with("Cubs home: 0 of 2. No floe is left that bears 10 kg.")
}

test "the result says how many leaps were taken back, after a win or a loss" {
  expect summary(:all_home, won(8, 0, taken_back: 1))
    == "It took 8 leaps and 0 swims. 1 leap was taken back."
  expect summary(:too_cold, won(8, 3, taken_back: 4)).ends_with("let go. 4 leaps were taken back.")
}

test "a loss doesn't mention the fish, even if it's at the den" {
  lost = Attempt(game_with([slab(60, 60, vec(0, 0))], fish: :at_den))
  expect not summary(each(Ending.too_cold, Ending.too_little_ice), lost).contains("fish")
}
