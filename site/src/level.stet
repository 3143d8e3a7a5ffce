// The rivers that can be played, and how the ice on each is laid out.
import math { tau }
import random { Rng }
import ./family { Cub }
import ./fish { starting_spot }
import ./floe { Floe, Motion, square_units_per_kilo }
import ./fracture { outline_through }
import ./game { Game }
import ./ice { Ice }
import ./plane { Vec, direction, distance, vec }
import ./river { Bank, Current, River, half_length }

// There are `floes` floes, which bear from `least` up to `most` kilograms.
pub table Level | title: Str | half_width: F64 | current: Current | speed: F64 | floes: Int
    | least: F64 | most: F64 | seed: Int | par: Int {
  first_thaw  | "First Thaw"  | 300.0 | :wheel       | 16.0 | 10 | 18.0 | 44.0 | 1 | 8
  alder_bend  | "Alder Bend"  | 350.0 | :back_eddies | 22.0 | 11 | 11.0 | 32.0 | 2 | 17
  otter_race  | "Otter Race"  | 380.0 | :conveyor    | 34.0 | 13 | 9.0  | 33.0 | 3 | 29
  the_giants  | "The Giants"  | 380.0 | :wheel       | 26.0 | 4  | 28.0 | 60.0 | 4 | 26
  clover_pool | "Clover Pool" | 410.0 | :clover      | 30.0 | 15 | 8.0  | 33.0 | 5 | 41
  last_ice    | "Last Ice"    | 430.0 | :back_eddies | 32.0 | 15 | 8.0  | 36.0 | 6 | 50
}

pub table litter(level: Level) -> List<Cub> {
  :first_thaw  => [:pip]
  :alder_bend  => [:sorrel, :rowan]
  :otter_race  => [:pip, :rowan, :bramble]
  :the_giants  => [:bramble, :dumpling, :sorrel]
  :clover_pool => [:sorrel, :dumpling, :pip, :rowan]
  :last_ice    => [:rowan, :pip, :dumpling, :sorrel, :bramble]
}

pub fn Level.number(self) -> Int { Int(self) + 1 }

pub fn Level.next(self) -> Level? { Level.all.get(@number()) }

// A level always starts the same way, so that a plan can be tried again.
pub fn Level.start(self) -> Game {
  river = River { half_width: @half_width, current: @current, speed: @speed }
  var rng = random.new(@seed), floes = List<Floe>()
  for i in 0..@floes {
    // Most floes are nearer to the least size. The large ones go in first, while there's room.
    share = 1.0 - F64(i) / F64(@floes - 1)
    floes.push(place_floe(edit rng, river, floes, @least + (@most - @least) * share.pow(1.5)))
  }

  for _ in 0..brash_count {
    floes.push(place_floe(edit rng, river, floes, 0.7 + rng.float() * 3.0))
  }

  ice = Ice(floes)
  Game(river, ice, litter(self), :on_ice(starting_spot(ice)))
}

// Besides its floes, each river has this many scraps that could never bear her.
const brash_count = 12

// Tries some places at random, and puts the floe in the one with the most room.
fn place_floe(edit rng: Rng, river: River, others: [Floe], kilos: F64) -> Floe {
  shape =
    outline_through(random_corners(edit rng, kilos * F64(square_units_per_kilo)), roughness: 2.2)
  var floe = Floe(shape, Motion { position: vec(0, 0) }), most_room = -F64.infinity()
  for _ in 0..60 {
    place = vec(spread(edit rng) * river.half_width, spread(edit rng) * half_length)
    room = room_at(place, river, others)
    if room > most_room { (floe.motion.position, most_room) = (place, room) }
  }

  floe.motion.velocity = river.flow(floe.motion.position, 0.0)
  floe
}

fn spread(edit rng: Rng) -> F64 { rng.float() * 2.0 - 1.0 }

fn room_at(place: Vec, river: River, floes: [Floe]) -> F64 {
  var room = half_length - place.y.abs()
  for bank in Bank.all { room = min(room, -river.inland(bank, place)) }
  for floe in floes {
    room = min(room, distance(place, floe.motion.position) - floe.radius)
  }

  room
}

// The corners of a lopsided polygon with this area.
fn random_corners(edit rng: Rng, area: F64) -> List<Vec> {
  count = 6 + rng.below(3)
  stretch = vec(1.05 + rng.float() * 0.4, 1)
  tilt = direction(rng.float() * tau)
  var corners = List<Vec>()
  for i in 0..count {
    angle = (F64(i) + spread(edit rng) * 0.33) * tau / F64(count)
    corners.push((direction(angle) * stretch).rotate(tilt))
  }

  var drawn_area = 0.0
  for i, corner in corners { drawn_area += corner.cross(corners[(i + 1) % count]) / 2.0 }

  corners.map(corner => corner * (area / drawn_area).sqrt())
}
