// What the page shows of the fish. These look for its pink where the twin's rules say that it is.
import test_tabs { wait }
import ../game { fish_place, spot_of_fish }
import ../level { Level }
import ../paint/labels { capacity_labels }
import ../paint/land { den_place }
import ../plane { Vec, direction }
import ../test_helpers/pixels {
  Display, camera_of, color_at, colors_around, is_ink, is_pink, open_river, rim_colors,
}
import ../test_helpers/reading { figures, load, result_summary }
import ../test_helpers/twin {
  Twin, fetch_fish, land_by_fish, leap_at_water, pass, pass_until, play_until, take_back,
}

with test_tabs

fn shows_fish_at(twin: Twin, place: Vec) -> Bool { is_pink(color_at(twin, place)) }

fn shows_fish_in_mouth(twin: Twin) -> Bool {
  shows_fish_at(twin, twin.game.place() + direction(twin.game.facing()) * 35.0)
}

fn shows_fish_on_back(twin: Twin) -> Bool {
  shows_fish_at(twin, twin.game.place() - direction(twin.game.facing()) * 9.0)
}

fn shows_fish_at_den(twin: Twin) -> Bool { shows_fish_at(twin, den_place(twin.game.river)) }

test "on each river the fish shows on its floe, goes along with it, and is put back by R" {
  set_time_limit(180s)
  var twin = open_river(each(Level.all), :small_window)
  pass(edit twin, 1)
  start = fish_place(twin.game)
  expect shows_fish_at(twin, start) and not shows_fish_at_den(twin) and load(twin.tab) == "6 kg"

  pass(edit twin, 200)
  expect shows_fish_at(twin, fish_place(twin.game)) and not shows_fish_at(twin, start)
  twin.tab.press("r")
  wait(50ms)
  expect shows_fish_at(twin, start)
}

test "she picks the fish up by landing on its piece, and Z puts it back on the whole floe" {
  set_time_limit(120s)
  var twin = open_river(:first_thaw, :small_window)
  spot = spot_of_fish(twin.game)
  pass(edit twin, 1)
  before = rim_colors(twin)
  expect not shows_fish_in_mouth(twin)

  fetch_fish(edit twin)
  expect shows_fish_in_mouth(twin) and load(twin.tab) == "7 kg"
  expect not shows_fish_at(twin, twin.game.ice.place_of(spot))
  expect twin.tab.is_visible("She has the fish! It adds 1 kg until she leaves it at the den.")

  take_back(edit twin)
  wait(50ms)
  expect rim_colors(twin) == before and load(twin.tab) == "6 kg"
  expect shows_fish_at(twin, fish_place(twin.game)) and not shows_fish_in_mouth(twin)
}

// The crack leaves her the middle of this floe, so her piece never bears less than 9 kg.
test "if she lands on the other piece, the fish drifts off without her" {
  set_time_limit(120s)
  var twin = open_river(:first_thaw, :small_window)
  land_by_fish(edit twin, (kilos, has_fish) => kilos == 9 and not has_fish)
  pass(edit twin, 60)
  expect twin.game.fox is :riding(_) and spot_of_fish(twin.game).floe == 22
  expect shows_fish_at(twin, fish_place(twin.game)) and load(twin.tab) == "6 kg"

  // The fish has pushed its piece's number toward the water, so that has a pale halo.
  labels = capacity_labels(camera_of(twin), twin.game, none)
  number = labels.last() else panic("no floe has a number")
  colors = colors_around(twin, number.place, 5)
  expect number.words == "8" and colors.any(is_ink) and colors.count(color => color.r > 235) > 10
}

test "she carries the fish as well as Pip, and it costs no star" {
  set_time_limit(180s)
  var twin = open_river(:first_thaw, :small_window)
  play_until(edit twin, game => game.family.carried() is not none)
  expect load(twin.tab) == "8 kg" and not shows_fish_at_den(twin)
  expect twin.tab.is_visible("Carry Pip home. The ice now has to bear 8 kg.")
  play_until(edit twin, game => game.fox is :riding(_))
  expect shows_fish_on_back(twin)

  play_until(edit twin, game => game.ending() is not none)
  expect load(twin.tab) == "6 kg" and shows_fish_at_den(twin) and not shows_fish_on_back(twin)
  wait(1.3s)
  expect result_summary(twin.tab) == "It took 8 leaps and 0 swims. There's fish for supper."
  expect twin.tab.stored(:local, "records") == `{"stars":{"first_thaw":3}}`
}

test "she swims home with the fish, and it stays at the den as she sets out again" {
  set_time_limit(180s)
  var twin = open_river(:first_thaw, :small_window)
  fetch_fish(edit twin)
  leap_at_water(edit twin)

  // She swims under any ice that's in her way.
  pass_until(edit twin, game => {
    game.fox is :swimming(_)
      and game.ice.footing_at(game.place() + direction(game.facing()) * 35.0) is none
  })

  expect shows_fish_in_mouth(twin) and load(twin.tab) == "7 kg"
  pass_until(edit twin, game => game.fox is :trotting(_))
  expect load(twin.tab) == "7 kg" and not shows_fish_at_den(twin)

  pass_until(edit twin, game => game.fox is :watching(_))
  expect figures(twin.tab) == ["6 kg", "2 / 8", "2 of 3", "Pip is waiting"]
  expect shows_fish_at_den(twin)
  play_until(edit twin, game => game.fox is :riding(_))
  expect shows_fish_at_den(twin) and load(twin.tab) == "6 kg"
}

test "on a small phone, the fish and its floe's 12 both show, and neither is on the other" {
  set_time_limit(180s)
  var twin = open_river(:last_ice, each(Display.small_phone, Display.sideways_phone))
  for frames in [1, 200] {
    pass(edit twin, frames)
    labels = capacity_labels(camera_of(twin), twin.game, none)
    number = labels[spot_of_fish(twin.game).floe]
    by_number = colors_around(twin, number.place, 8)
    expect number.words == "12" and by_number.count(is_ink) > 10 and not by_number.any(is_pink)
    by_fish = colors_around(twin, fish_place(twin.game), 3)
    expect by_fish.count(is_pink) > 18 and not by_fish.any(is_ink)
  }
}
