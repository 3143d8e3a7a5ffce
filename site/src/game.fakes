// Games on a still pond, and ways for any test to arrange and play them.
import ./floe { Floe, slab }
import ./forecast { forecast }
import ./fracture { to_point }

// The water is still, and about 300 wide, so a floe in the middle is one leap from either bank.
pub const pond = River { half_width: 150.0, current: :wheel, speed: 0.0 }

// Unless it's given a place, the fish is out of the way at the den.
pub fn game_with(take floes: List<Floe>, litter: [Cub] = [:rowan], fish: Fish = :at_den) -> Game {
  Game(pond, Ice(floes), litter, fish)
}

// This much ice lies out of the way, so that the game isn't over for want of any.
pub fn spare_floe() -> Floe { slab(100, 100, vec(0, 250)) }

// A fish that lies at this place on the river, on the first of these floes.
pub fn lying_at(place: Vec, floes: [Floe]) -> Fish {
  :on_ice(Spot { floe: 0, point: to_point(floes[0].to_shape(place)) })
}

// The fish lies at this place, on the first floe.
pub fn game_with_fish(place: Vec, floes: [Floe], litter: [Cub] = [:rowan]) -> Game {
  game_with(floes + [spare_floe()], litter: litter, fish: lying_at(place, floes))
}

// She's on the home bank, gathering a jump that would land on `target`. Her cub weighs 4 kg.
pub fn aiming_at(target: Vec, take floes: List<Floe>, has_cub: Bool = false) -> Game {
  var game = game_with(floes)
  if has_cub { give_cub(edit game, 0) }
  aim_at(edit game, target)
  game
}

// She's on the far bank, aiming at the fish's floe. Her piece would bear `kilos`, and have its
// spot.
pub fn aiming_at_fish(kilos: Int, has_cub: Bool = false, has_fish: Bool = false) -> Game {
  width = (F64(kilos) + 0.5) * 400.0 / 60.0
  var game = game_with_fish(vec(0, 40), [slab(width, 80, vec(0, 18))], litter: [:pip])
  if has_cub { give_cub(edit game, 0) }
  put_on_far_bank(edit game)
  if has_fish { give_fish(edit game) }
  aim_at(edit game, vec(0, 0))
  game
}

// A game that she has won with these figures, and without the fish.
pub fn won_after(leaps: Int, swims: Int) -> Game {
  var game = game_with([spare_floe()], fish: lying_at(vec(0, 250), [spare_floe()]))
  give_cub(edit game, 0)
  _ = game.family.put_down()
  Game { ..game, leaps, swims }
}

// These four arrange a game in ways that would take a while to play.
pub fn give_cub(edit game: Game, index: Size) { _ = game.family.pick_up(index) }

pub fn give_fish(edit game: Game) { game.fish = :carried }

pub fn put_on_far_bank(edit game: Game) {
  game.fox = :watching(Lookout { bank: :far, place: game.cub_place(0) })
}

pub fn put_in_air(edit game: Game, from: Vec, to: Vec) {
  game.fox = :leaping(Leap { from, to, footing: none, duration: 0.3 })
}

pub fn pass_seconds(edit game: Game, seconds: F64) {
  for _ in 0..(seconds * 100.0).round().to_int_clamped() { game.advance(0.01) }
}

// Faces the target and gathers a jump that reaches it, without any time passing.
pub fn aim_at(edit game: Game, target: Vec) {
  way = target - game.place()
  turn = turn_between(game.facing(), angle_of(way))
  match copy game.fox {
    :watching(lookout) => {
      game.fox = :watching(Lookout { ..lookout, phase: (lookout.phase.sin() + turn / 1.1).asin() })
    }
    :riding(perch) => game.fox = :riding(Perch { ..perch, outward: perch.outward + turn })
    else => panic("she can't leap now")
  }

  game.held_seconds = way.length() / 240.0 * 1.25
}

pub fn leap_to(edit game: Game, target: Vec) {
  aim_at(edit game, target)
  game.release()
  while game.fox is :leaping(_) { game.advance(0.01) }
}

pub fn finish_moving(edit game: Game) {
  while game.fox is :trotting(_) | :swimming(_) { game.advance(0.01) }
}

pub fn capacities(game: Game) -> List<Int> { game.ice.floes.map(floe => floe.capacity()) }

pub fn spot_of_fish(game: Game) -> Spot {
  :on_ice(spot) = game.fish else panic("the fish isn't on the ice")
  spot
}

pub fn fish_place(game: Game) -> Vec { game.ice.place_of(spot_of_fish(game)) }

pub fn is_aimed_at_water(game: Game) -> Bool {
  forecast(game) is some(it)
    and it.landing is :water
    and game.ice.floes.all(floe => (it.mark - floe.motion.position).length() > floe.radius + 10.0)
}
