// The way that she's facing, and while she gathers a jump, what would come of it.
import browser
import ./floes { on_floe, trace_outline }
import ./foxes { waiting_place }
import ./labels { Label }
import ./pen { Pen, fill, fill_circle, stroke, stroke_circle, stroke_line }
import ../forecast { Forecast, Split }
import ../fox
import ../game { Game }
import ../plane { direction, distance, vec }

pub const safe_color = "#17b877"
pub const unsafe_color = "#f2465a"

// This goes under the fox: the piece that she'd keep, tinted to say whether it would bear her.
pub fn paint_split(pen: Pen, game: Game, split: Split, is_safe: Bool) {
  on_floe(pen, game.ice.floes[split.footing.floe], vec(0, 0), () => {
    trace_outline(pen, split.kept)
    color = if is_safe { safe_color } else { unsafe_color }
    pen.global_alpha = 0.35
    fill(pen, color)
    pen.global_alpha = 1.0
    stroke(pen, color, 2.2)
  })
}

// A row of dots as long as her longest leap. They're lit as far as she'd go, and leave a gap for
// a floe's number.
pub fn paint_sightline(pen: Pen, game: Game, numbers: [Label]) {
  reach = fox.reach_after(game.held_seconds else 0.0)
  for dot in 3..=15 {
    along = fox.longest_leap * F64(dot) / 15.0
    place = game.place() + direction(game.facing()) * along
    if numbers.any(number => distance(place, number.place) < number.radius + 4.0) { continue }
    if along <= reach {
      fill_circle(pen, place, 4.0, "#8a3c0c")
      fill_circle(pen, place, 3.0, "#ffc163")
    } else {
      fill_circle(pen, place, 3.3, "rgb(20 45 80 / 0.6)")
      fill_circle(pen, place, 2.0, "white")
    }
  }
}

// A ring where she'd land. If she'd get wet there's a cross in it, so color isn't the only sign.
pub fn paint_mark(pen: Pen, game: Game, forecast: Forecast) {
  color = if forecast.is_safe { safe_color } else { unsafe_color }
  fill_circle(pen, forecast.mark, 11, color)
  stroke_circle(pen, forecast.mark, 11, "white", 2.2)
  if forecast.is_safe {
    fill_circle(pen, forecast.mark, 3.2, "white")
  } else {
    for slant in [vec(4, 4), vec(4, -4)] {
      stroke_line(pen, [forecast.mark - slant, forecast.mark + slant], "white", 2.4)
    }
  }

  if forecast.landing is :bank(:far)
      and game.destination() == :far
      and game.cub_to_visit(forecast.mark) is some(cub) {
    stroke_circle(pen, waiting_place(game, cub), 24, safe_color, 2.5)
  }
}
