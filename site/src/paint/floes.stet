// The ice. Its color tells how it would take a landing, with the load that she has now.
import browser
import ./camera { Camera }
import ./pen { Pen, fill, placed, stroke }
import ../floe { Floe }
import ../outline { Outline, grains }
import ../plane { Vec, scatter, vec }

// Sound ice could be halved and still bear her. Fragile ice bears her, but wouldn't if it were
// halved.
pub type Soundness = sound | fragile | thin

pub fn soundness_of(floe: Floe, load: Int) -> Soundness {
  if floe.bears(2 * load) { :sound } else if floe.bears(load) { :fragile } else { :thin }
}

pub fn paint_floes(pen: Pen, camera: Camera, floes: [Floe], load: Int) {
  // Wide strokes round so many corners are much quicker to draw without round joins.
  pen.line_join = :bevel

  // The sides all go down first, so that none lies over its neighbor's top.
  for floe in floes {
    if soundness_of(floe, load) == :thin { continue }
    on_floe(
      pen,
      floe,
      camera.down() * 9.0,
      () => fill_outline(pen, floe.shape, "rgb(120 220 235 / 0.2)"),
    )
    on_floe(pen, floe, camera.down() * 5.0, () => fill_outline(pen, floe.shape, "#6aa5c4"))
  }

  for floe in floes {
    on_floe(pen, floe, vec(0, 0), () => paint_top(pen, floe, soundness_of(floe, load)))
  }
}

fn fill_outline(pen: Pen, shape: Outline, color: Str) {
  trace_outline(pen, shape)
  fill(pen, color)
}

// Draws in the frame of the floe's shape, moved on the river by `offset`.
pub fn on_floe(pen: Pen, floe: Floe, offset: Vec, draw: fn()) {
  placed(pen, floe.to_river(vec(0, 0)) + offset, floe.motion.angle, 1, draw)
}

pub fn trace_outline(pen: Pen, shape: Outline) {
  pen.begin_path()
  for edge in shape.edges {
    pen.line_to(F64(edge.from.x) / F64(grains), F64(edge.from.y) / F64(grains))
  }

  pen.close_path()
}

fn paint_top(pen: Pen, floe: Floe, soundness: Soundness) {
  trace_outline(pen, floe.shape)
  if soundness == :thin {
    fill(pen, "rgb(150 198 226 / 0.42)")
    stroke(pen, "rgb(200 232 250 / 0.45)", 1.0)
    return
  }

  fill(pen, if soundness == :sound { "#f3f9fd" } else { "#a9d6ec" })
  pen.clip()
  stroke(pen, if soundness == :sound { "#dcecf7" } else { "#bfe2f3" }, 11)
  stroke(pen, "#ffffff", 2.5)
  paint_wind_marks(pen, floe)
}

// The marks lie on a grid in the shape's frame, so a crack runs through them and leaves them be.
fn paint_wind_marks(pen: Pen, floe: Floe) {
  spacing = 26.0
  cells = (floe.radius / spacing).ceil().to_int_clamped(0, 10)
  pen.begin_path()
  for column in -cells..=cells {
    for row in -cells..=cells {
      x = (floe.center.x / spacing).round() + F64(column)
      y = (floe.center.y / spacing).round() + F64(row)
      start = vec(x + scatter(x, y), y + scatter(y, x + 0.5)) * spacing
      length = 2.0 + scatter(x + 0.3, y).powi(2) * 16.0
      pen.move_to(start.x, start.y)
      pen.quadratic_curve_to(
        start.x + length / 2.0,
        start.y - length / 5.0,
        start.x + length,
        start.y,
      )
    }
  }

  stroke(pen, "rgb(110 160 200 / 0.2)", 1.4)
}
