// The numbers and names on the river. They're drawn in pixels, so they stay upright and legible.
import browser
import ./camera { Camera, top_inset }
import ./foxes { waiting_place }
import ./pen { Pen, fill }
import ../family { fox_kilos }
import ../forecast { Forecast }
import ../game { Game }
import ../plane { Vec, vec }

const typeface = "ui-rounded, system-ui, sans-serif"

data Label { words: Text, place: Vec, is_on_dark_ice: Bool }

// Each floe that could bear her alone says how many kilograms it bears. The floes that she's on and
// aiming at don't, since the number would be covered up.
fn capacity_labels(game: Game, outlook: Forecast?) -> List<Label> {
  ridden = if game.fox is :riding(perch) { perch.footing.floe } else { none }
  target = if outlook?.landing is some(:ice(split)) { split.footing.floe } else { none }
  var labels = List<Label>()
  for i, floe in game.ice.floes {
    if i == ridden or i == target or not floe.bears(fox_kilos) { continue }
    is_on_dark_ice = not floe.bears(game.family.load())
    labels.push(Label { words: "{floe.capacity()}", place: floe.motion.position, is_on_dark_ice })
  }

  labels
}

pub fn paint_capacities(pen: Pen, camera: Camera, game: Game, outlook: Forecast?) {
  pen.font = "700 {max(15.0 * camera.scale, 11.0).to_fixed(0)}px {typeface}"
  for label in capacity_labels(game, outlook) {
    color = if label.is_on_dark_ice { "#d7eefc" } else { "#2f628c" }
    write(pen, label.words, camera.to_screen(label.place), color)
  }
}

pub fn paint_cub_names(pen: Pen, camera: Camera, game: Game, snow: Str) {
  pen.font = "700 {max(12.0 * camera.scale, 10.0).to_fixed(0)}px {typeface}"
  gap = max(14.0 * camera.scale, 11.0)
  for i, member in game.family.members {
    if member.whereabouts != :waiting { continue }
    place = camera.to_screen(waiting_place(game, i) + vec(12, 0) - camera.down() * 36.0)
    write(pen, member.cub.title, place - vec(0, gap / 2.0), "#3d2c33", halo: snow)
    write(pen, "{member.cub.kilos} kg", place + vec(0, gap / 2.0), "#8c3d10", halo: snow)
  }
}

// What her piece would bear, if she's aiming at ice.
fn verdict(forecast: Forecast) -> Text? {
  :ice(split) = forecast.landing else return none
  "{if forecast.is_safe { "bears" } else { "only" }} {split.capacity()} kg"
}

pub fn paint_verdict(pen: Pen, camera: Camera, forecast: Forecast) {
  words = verdict(forecast) else return
  mark = camera.to_screen(forecast.mark)
  lift = 26.0 + 14.0 * camera.scale
  is_near_top = mark.y - lift < top_inset + 11.0
  place = vec(
    min(max(mark.x, 55.0), camera.size.x - 55.0),
    mark.y + if is_near_top { lift } else { -lift },
  )
  pen.font = "700 13px {typeface}"
  width = pen.measure_text(words).width + 18.0
  pen.begin_path()
  pen.round_rect(place.x - width / 2.0, place.y - 11.0, width, 22, 11)
  fill(pen, if forecast.is_safe { "#0b6e47" } else { "#b01f36" })
  write(pen, words, place, "white")
}

fn write(pen: Pen, words: Str, place: Vec, color: Str, halo: Str? = none) {
  pen.text_align = :center
  pen.text_baseline = :middle
  if halo is some(halo_color) {
    pen.stroke_style = halo_color
    pen.line_width = 5
    pen.stroke_text(words, place.x, place.y)
  }

  pen.fill_style = color
  pen.fill_text(words, place.x, place.y)
}
