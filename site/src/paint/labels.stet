// The numbers and names on the river. They're drawn in pixels, so they stay upright and legible.
import browser
import ./camera { Camera, top_inset }
import ./fish { lie_of, way_from_fish }
import ./floes { soundness_of }
import ./foxes { fox_half_width, waiting_place }
import ./pen { Pen, fill }
import ../family { fox_kilos }
import ../floe { Floe }
import ../forecast { Forecast }
import ../game { Game }
import ../plane { Vec, direction, vec }

const typeface = "ui-rounded, system-ui, sans-serif"

// A floe's number, which fits within `radius` of its place. Both are in the river's units.
pub data Label { words: Text, place: Vec, radius: F64, lettering: Lettering }

pub table Lettering | color: Str | halo: Str? {
  pale              | "#d7eefc"  | none
  dark              | "#2f628c"  | none
  haloed            | "#2f628c"  | "#f3f9fd"
}

// On a small floe, a number that's beside her or the fish can hang over the water, so it gets a
// halo.
fn lettering_on(floe: Floe, place: Vec, load: Int) -> Lettering {
  if soundness_of(floe, load) == :thin { return :pale }
  if place == floe.motion.position { :dark } else { :haloed }
}

fn number_size(camera: Camera) -> F64 { max(15.0 * camera.scale, 11.0) }

// Each floe that could bear her alone says how many kilograms it bears. Another floe that she's
// aiming at doesn't, since the number would be covered up. A number moves aside for the fish.
pub fn capacity_labels(camera: Camera, game: Game, outlook: Forecast?) -> List<Label> {
  ridden = if game.fox is :riding(perch) { perch.footing.floe } else { none }
  target = if outlook?.landing is some(:ice(split)) { split.footing.floe } else { none }
  radius = 0.8 * number_size(camera) / camera.scale
  fish = lie_of(camera, game)
  var labels = List<Label>()
  for i, floe in game.ice.floes {
    is_ridden = i == ridden
    if (i == target and not is_ridden) or not floe.bears(fox_kilos) { continue }
    place = if is_ridden {
      beside_fox(camera, game, i, radius)
    } else {
      fish?.make_room(floe.motion.position, radius) else floe.motion.position
    }

    lettering = lettering_on(floe, place, game.load())
    labels.push(Label { words: "{floe.capacity()}", place, radius, lettering })
  }

  labels
}

// She lies across the middle of her floe, so its number goes on whichever side has more room.
fn beside_fox(camera: Camera, game: Game, index: Size, radius: F64) -> Vec {
  floe = game.ice.floes[index]
  across = direction(game.facing() - floe.motion.angle).perpendicular()
  open_way = way_from_fish(game, index) else furthest_corner(floe, across)
  side = if open_way.dot(across) < 0.0 { -across } else { across }
  floe.to_river(floe.center + side * (fox_half_width(camera, game) + radius))
}

// The corner that sticks out furthest along this line, in either direction.
fn furthest_corner(floe: Floe, line: Vec) -> Vec {
  floe.hull.max_by(corner => corner.dot(line).abs()) else panic("a floe has corners")
}

pub fn paint_capacities(pen: Pen, camera: Camera, labels: [Label]) {
  pen.font = "700 {number_size(camera).to_fixed(0)}px {typeface}"
  for label in labels {
    place = camera.to_screen(label.place)
    write(pen, label.words, place, label.lettering.color, halo: label.lettering.halo)
  }
}

fn name_line_height(camera: Camera) -> F64 { max(14.0 * camera.scale, 11.0) }

// The longest name is under this many pixels wide, in the smallest type.
const name_width = 58.0

// The middle of a cub's two lines. Type stops shrinking before the river does, so on a short, wide
// screen there's no room for them between the cubs, and they go inland.
fn name_place(camera: Camera, game: Game, index: Int) -> Vec {
  cub = waiting_place(game, index)
  back_of_bank = camera.to_screen(vec(game.river.half_width + 80.0, 0))
  is_cramped = not camera.is_tall() and camera.scale < 0.6
  if is_cramped and back_of_bank.x + name_width <= camera.size.x {
    return camera.to_screen(cub + vec(26, 0)) + vec(name_width / 2.0, 0)
  }

  above = camera.to_screen(cub + vec(6, 0) - camera.down() * 22.0)
  vec(min(above.x, camera.size.x - name_width / 2.0), above.y - name_line_height(camera))
}

pub fn paint_cub_names(pen: Pen, camera: Camera, game: Game, snow: Str) {
  pen.font = "700 {max(12.0 * camera.scale, 10.0).to_fixed(0)}px {typeface}"
  gap = name_line_height(camera)
  for i, member in game.family.members {
    if member.whereabouts != :waiting { continue }
    place = name_place(camera, game, i)
    write(pen, member.cub.title, place - vec(0, gap / 2.0), "#3d2c33", halo: snow)
    write(pen, "{member.cub.kilos} kg", place + vec(0, gap / 2.0), "#8c3d10", halo: snow)
  }
}

// What her piece would bear, if she's aiming at ice.
fn verdict(forecast: Forecast) -> Text? {
  :ice(split) = forecast.landing else return none
  "{if forecast.is_safe { "bears" } else { "only" }} {split.capacity()} kg"
}

pub fn paint_verdict(pen: Pen, camera: Camera, forecast: Forecast) {
  words = verdict(forecast) else return
  mark = camera.to_screen(forecast.mark)
  lift = 26.0 + 14.0 * camera.scale
  is_near_top = mark.y - lift < top_inset + 11.0
  place = vec(
    min(max(mark.x, 55.0), camera.size.x - 55.0),
    mark.y + if is_near_top { lift } else { -lift },
  )
  pen.font = "700 13px {typeface}"
  width = pen.measure_text(words).width + 18.0
  pen.begin_path()
  pen.round_rect(place.x - width / 2.0, place.y - 11.0, width, 22, 11)
  fill(pen, if forecast.is_safe { "#0b6e47" } else { "#b01f36" })
  write(pen, words, place, "white")
}

fn write(pen: Pen, words: Str, place: Vec, color: Str, halo: Str? = none) {
  pen.text_align = :center
  pen.text_baseline = :middle
  if halo is some(halo_color) {
    pen.stroke_style = halo_color
    pen.line_width = 5
    pen.stroke_text(words, place.x, place.y)
  }

  pen.fill_style = color
  pen.fill_text(words, place.x, place.y)
}
