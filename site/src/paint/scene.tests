// These read the canvas back, and compare it with what the rules say is at each place.
import math { tau }
import test_tabs { TestColor, wait }
import ./foxes { waiting_place }
import ./labels { Label, capacity_labels }
import ./land { den_place }
import ../floe { Floe }
import ../forecast { Split }
import ../fracture { to_point, to_vec }
import ../game { is_aimed_at_water }
import ../outline { Outline }
import ../plane { Vec, direction, distance, distance_to_segment }
import ../river { Bank, half_length }
import ../test_helpers/pixels {
  Display, camera_of, color_at, colors_around, is_amber, is_cub_fur, is_dark, is_fur, is_green,
  is_ink, is_pale, is_pale_blue, is_pale_ink, is_red, is_white, open_river,
}
import ../test_helpers/reading { leaps, load }
import ../test_helpers/twin { Twin, pass, pass_until, play_until, press, release, take_back }

with test_tabs

// This finds the ice in the way that her paws do, which shares nothing with how it's drawn.
fn is_on(floe: Floe, shape: Outline, place: Vec) -> Bool {
  shape.covers(to_point(floe.to_shape(place)))
}

fn is_on_firm_ice(game: Game, place: Vec) -> Bool {
  game.ice.floes.any(floe => floe.bears(game.load()) and is_on(floe, floe.shape, place))
}

fn around(place: Vec, radius: F64) -> List<Vec> {
  List.filled_by(8, i => place + direction(F64(i) * tau / 8.0) * radius)
}

// Nothing but ice or water is drawn here: not the rocks, a bank, the fox, her dots or the fish.
fn is_uncluttered(game: Game, place: Vec) -> Bool {
  far_dot = game.place() + direction(game.facing()) * 240.0
  place.y.abs() < half_length - 20.0
    and Bank.all.all(bank => game.river.inland(bank, place) < -4.0)
    and distance(place, game.place()) > 52.0
    and distance_to_segment(place, game.place(), far_dot) > 7.0
    and not (game.fish is :on_ice(spot) and distance(place, game.ice.place_of(spot)) < 20.0)
}

test "the ice is drawn where her paws would find it, after it has cracked, drifted and turned" {
  set_time_limit(180s)
  var twin = open_river(:alder_bend, each(Display.desktop, Display.phone))
  play_until(edit twin, game => game.leaps == 3 and game.fox is :riding(_))
  pass(edit twin, 60)

  // Each place is just inside or just outside some floe's rim.
  var on_ice = 0, off_ice = 0
  for floe in twin.game.ice.floes.filter(it => it.bears(twin.game.load())) {
    for i in 0..floe.shape.edges.size by 9 {
      rim = floe.to_river(to_vec(floe.shape.edges[i].from))
      for step in [-4.0, 4.0] {
        place = rim + (rim - floe.motion.position).normalize_or_zero() * step
        is_ice = is_on_firm_ice(twin.game, place)
        is_clear_cut = around(place, 3.0).all(it => is_on_firm_ice(twin.game, it) == is_ice)
        if not is_clear_cut or not is_uncluttered(twin.game, place) { continue }
        expect is_pale(color_at(twin, place)) == is_ice
        if is_ice { on_ice += 1 } else { off_ice += 1 }
      }
    }
  }

  expect on_ice > 40 and off_ice > 40
  expect is_fur(color_at(twin, twin.game.place()))
}

test "each bank is drawn from where a leap would count as landing on it" {
  set_time_limit(180s)
  var twin = open_river(:alder_bend, each(Display.desktop, Display.phone))
  pass(edit twin, 1)
  for bank in Bank.all {
    for y in [-250.0, -170.0, -90.0, 90.0, 170.0, 250.0] {
      for step in [-3.0, 3.0] {
        place = vec(twin.game.river.shore(bank, y) + step, y)
        if around(place, 3.0).any(it => is_on_firm_ice(twin.game, it)) { continue }
        expect is_pale(color_at(twin, place)) == (twin.game.river.bank_at(place) == bank)
      }
    }
  }
}

fn outlook(game: Game) -> Forecast { forecast(game) else panic("she isn't aiming") }

// She's aiming a middling leap at open water, well off both of the river's axes.
fn is_aimed_aslant(game: Game) -> Bool {
  it = forecast(game) else return false
  way = it.mark - game.place()
  it.landing is :water and 110.0 < way.length() < 180.0 and min(way.x.abs(), way.y.abs()) > 45.0
}

test "she and her dots point the way that she'd leap, and they're lit as far as she'd go" {
  set_time_limit(180s)
  var twin = open_river(:alder_bend, :phone)
  if each(false, true) { play_until(edit twin, game => game.fox is :riding(_)) }
  press(edit twin)
  pass_until(edit twin, is_aimed_aslant)

  (start, mark) = (twin.game.place(), outlook(twin.game).mark)
  (way, reach) = ((mark - start).normalize_or_zero(), distance(start, mark))
  for dot in 3..=15 {
    along = 16.0 * F64(dot)
    if (along - reach).abs() < 15.0 { continue }
    color = color_at(twin, start + way * along)
    expect if along < reach { is_amber(color) } else { is_white(color) }
  }

  // Her brush is behind her, and reaches further than her nose does.
  expect is_fur(color_at(twin, start - way * 27.0))
  expect not is_fur(color_at(twin, start + way * 31.0))
}

// Places well inside this piece, and clear of the mark and of the tag that's above it.
fn bare_places(game: Game, split: Split, piece: Outline) -> List<Vec> {
  (floe, mark) = (game.ice.floes[split.footing.floe], outlook(game).mark)
  [18.0, 28.0, 45.0].flat_map(radius => around(mark, radius)).filter(place => {
    around(place, 4.0).all(it => is_on(floe, piece, it))
      and is_uncluttered(game, place)
      and not (-62.0 < place.y - mark.y < -26.0)
  })
}

// The whole floe would bear her, so it's only her piece that decides. Each piece has a bare place.
fn is_aimed_at_ice(game: Game, is_safe: Bool) -> Bool {
  it = forecast(game) else return false
  :ice(split) = it.landing else return false
  it.is_safe == is_safe
    and game.ice.floes[split.footing.floe].bears(game.load())
    and [split.kept, split.shed].all(piece => bare_places(game, split, piece).size >= 2)
}

test "her piece, the mark and the tag are green if she'd stay dry, and red if she'd sink" {
  set_time_limit(180s)
  is_safe = each(true, false)
  var twin = open_river(:alder_bend, :desktop)
  play_until(edit twin, game => game.family.carried() is not none and game.can_leap())
  press(edit twin)
  pass_until(edit twin, game => is_aimed_at_ice(game, is_safe))

  Forecast { mark, landing, .. } = outlook(twin.game)
  :ice(split) = landing else panic("she isn't aiming at ice")
  tag = mark - vec(0, 52)
  for place in bare_places(twin.game, split, split.kept) + [mark + vec(7, 0), tag] {
    color = color_at(twin, place)
    expect is_green(color) == is_safe and is_red(color) == not is_safe
  }

  for place in bare_places(twin.game, split, split.shed) {
    color = color_at(twin, place)
    expect is_pale(color) and not is_green(color) and not is_red(color)
  }

  release(edit twin)
  pass_until(edit twin, game => game.fox is not :leaping(_))
  sinking = "That piece couldn’t bear 10 kg. She swims back. Take back (Z) undoes it."
  expect twin.tab.is_visible(sinking) == not is_safe
}

// The cub hangs just beyond her nose. She's given a moment to face the way that she's going.
fn shows_cub_in_mouth(edit twin: Twin) -> Bool {
  pass(edit twin, 3)
  way = direction(twin.game.facing())
  is_cub_fur(color_at(twin, twin.game.place() + vec(36, -2.5).rotate(way)))
}

// Whether a cub shows at Sorrel's spot, at Rowan's, and at Rowan's place by the den.
fn cubs_shown(twin: Twin) -> List<Bool> {
  by_den = den_place(twin.game.river) + vec(6, 0) + direction(0.8) * 54.0
  [waiting_place(twin.game, 0), waiting_place(twin.game, 1), by_den].map(
    place => is_cub_fur(color_at(twin, place - vec(0, 2)))
  )
}

test "a cub is drawn on the far bank, then in her mouth, wet or dry, and then by the den" {
  set_time_limit(180s)
  var twin = open_river(:alder_bend, :desktop)
  expect not shows_cub_in_mouth(edit twin) and cubs_shown(twin) == [true, true, false]

  play_until(edit twin, game => game.family.carried() is not none)
  expect twin.game.family.carried() == :rowan and shows_cub_in_mouth(edit twin)

  press(edit twin)
  pass_until(edit twin, is_aimed_aslant)
  release(edit twin)
  pass_until(edit twin, game => game.fox is :swimming(_))
  expect shows_cub_in_mouth(edit twin) and twin.game.fox is :swimming(_)

  play_until(edit twin, game => game.fox is :riding(_))
  expect shows_cub_in_mouth(edit twin) and cubs_shown(twin) == [true, false, false]

  play_until(edit twin, game => game.family.home_count() == 1)
  pass(edit twin, 30)
  expect not shows_cub_in_mouth(edit twin) and cubs_shown(twin) == [true, false, true]
}

test "a leap at the far bank puts a ring round the cub that she then fetches" {
  set_time_limit(180s)
  var twin = open_river(:alder_bend, :desktop)
  play_until(edit twin, game => forecast(game)?.landing is some(:bank(:far)))
  ringed = [0, 1].map(i => is_green(color_at(twin, waiting_place(twin.game, i) + vec(24, 0))))
  release(edit twin)
  pass_until(edit twin, game => game.family.carried() is not none)
  expect ringed == twin.game.family.members.map(member => member.whereabouts == :carried)
}

test "each floe that bears her has dark writing across its middle" {
  set_time_limit(180s)
  var twin = open_river(:alder_bend, :desktop)
  pass(edit twin, 20)
  for floe in twin.game.ice.floes {
    middle = floe.motion.position
    if not floe.bears(6) or not is_uncluttered(twin.game, middle) { continue }
    across = List.filled_by(17, i => middle + vec(F64(i - 8), 0))
    expect across.any(place => color_at(twin, place).g < 150)
  }
}

// The numbers are in the order of the floes, and a floe that bears less than 6 kg has none.
fn number_of_her_floe(twin: Twin) -> Label {
  :riding(perch) = twin.game.fox else panic("she isn't on a floe")
  floes = twin.game.ice.floes
  numbers = capacity_labels(camera_of(twin), twin.game, forecast(twin.game))
  number = numbers[floes[..perch.footing.floe].count(floe => floe.bears(6))]
  expect number.words == "{floes[perch.footing.floe].capacity()}"
  number
}

test "the floe that she rides has a number, which she doesn't cover" {
  set_time_limit(180s)
  var twin = open_river(:alder_bend, each(Display.desktop, Display.phone))
  for leaps in 1..=3 {
    play_until(edit twin, game => game.leaps == leaps and game.fox is :riding(_))
    pass(edit twin, 30)
    number = number_of_her_floe(twin)
    colors = [0.2, 0.4, 0.6, 0.8]
      .flat_map(share => around(number.place, number.radius * share))
      .map(place => color_at(twin, place))
    expect colors.any(is_ink) and not colors.any(is_fur)
    expect is_fur(color_at(twin, twin.game.place()))
  }
}

// The places of her lit dots that are right on the middle of some floe.
fn lit_dots_on_numbers(game: Game) -> List<Vec> {
  reach = forecast(game).map(it => distance(game.place(), it.mark)) else 0.0
  target = if forecast(game)?.landing is some(:ice(split)) { split.footing.floe } else { none }
  var places = List<Vec>()
  for i, floe in game.ice.floes {
    for dot in 3..=15 {
      place = game.place() + direction(game.facing()) * 16.0 * F64(dot)
      is_lit = 16.0 * F64(dot) < reach - 15.0
      if is_lit and i != target and floe.bears(6) and distance(place, floe.motion.position) < 9.0 {
        places.push(place)
      }
    }
  }

  places
}

test "her dots leave a gap for a floe's number" {
  set_time_limit(180s)
  var twin = open_river(:alder_bend, each(Display.desktop, Display.phone))
  press(edit twin)
  pass_until(edit twin, game => not lit_dots_on_numbers(game).is_empty())
  for place in lit_dots_on_numbers(twin.game) { expect not is_amber(color_at(twin, place)) }
}

fn middle_of_floe(twin: Twin, capacity: Int) -> Vec {
  floe = twin.game.ice.floes.first_where(it => it.capacity() == capacity)
    else panic("there's no such floe")
  floe.motion.position
}

// A patch of this floe that's clear of its number.
fn color_of_floe(twin: Twin, capacity: Int) -> TestColor {
  color_at(twin, middle_of_floe(twin, capacity) + vec(0, 12))
}

test "ice is white, blue or dark by what it bears, and is judged afresh when she picks up a cub" {
  set_time_limit(180s)
  var twin = Twin(level: :clover_pool)
  pass(edit twin, 1)
  expect is_white(color_of_floe(twin, 13)) and is_pale_blue(color_of_floe(twin, 11))
  expect is_dark(color_of_floe(twin, 3))

  play_until(edit twin, game => game.family.carried() is not none)
  expect load(twin.tab) == "8 kg"
  expect is_white(color_of_floe(twin, 16)) and is_pale_blue(color_of_floe(twin, 13))
  expect is_pale_blue(color_of_floe(twin, 8)) and is_dark(color_of_floe(twin, 7))
}

test "the ice and its numbers are judged afresh when she picks up the fish, and after Take back" {
  set_time_limit(180s)
  var twin = open_river(:clover_pool, :desktop)
  pass(edit twin, 20)
  play_until(edit twin, game => game.fish == :carried)
  expect leaps(twin.tab) == "3 / 41" and load(twin.tab) == "7 kg"
  expect is_white(color_of_floe(twin, 14)) and is_pale_blue(color_of_floe(twin, 13))
  expect is_pale_blue(color_of_floe(twin, 7)) and is_dark(color_of_floe(twin, 6))
  expect colors_around(twin, middle_of_floe(twin, 6), 5).any(is_pale_ink)

  take_back(edit twin)
  wait(50ms)
  expect load(twin.tab) == "6 kg"
  expect is_white(color_of_floe(twin, 13)) and is_pale_blue(color_of_floe(twin, 6))
  on_blue = colors_around(twin, middle_of_floe(twin, 6), 5)
  expect on_blue.any(is_ink) and not on_blue.any(is_pale_ink)
}

test "a leap that would get her wet is marked in red" {
  var twin = Twin()
  press(edit twin)
  pass_until(edit twin, is_aimed_at_water)
  mark = forecast(twin.game)?.mark else panic("she isn't aiming")
  color = color_at(twin, mark + vec(7, 0))
  expect color.r > 220 and color.g < 110
}
