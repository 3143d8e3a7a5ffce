// The open water, with streaks that show which way the current runs.
import browser
import ./camera { Camera }
import ./light { Light }
import ./pen { Pen, stroke }
import ../plane { Vec, scatter, vec }
import ../river { River, half_length }

const streak_count = 150
const streak_seconds = 4.0

pub fn paint_water(pen: Pen, camera: Camera, river: River, light: Light) {
  depths = pen.create_linear_gradient(-river.half_width, 0, river.half_width, 0)
  for (at, color) in [
    (0.0, light.shallow),
    (0.3, light.deep),
    (0.7, light.deep),
    (1.0, light.shallow),
  ] {
    depths.add_color_stop(at, color)
  }

  extent = camera.extent()
  pen.fill_style = depths
  pen.fill_rect(-extent.x, -extent.y, 2.0 * extent.x, 2.0 * extent.y)
}

pub fn paint_current(pen: Pen, camera: Camera, river: River, time: F64) {
  extent = camera.extent()
  for i in 0..streak_count {
    paint_streak(pen, river, vec(river.half_width, extent.y), F64(i), time)
  }

  pen.global_alpha = 1.0
}

// A streak fades in, drifts a little way and fades out, and then starts again somewhere else.
fn paint_streak(pen: Pen, river: River, extent: Vec, number: F64, time: F64) {
  lives = time / streak_seconds + scatter(number, 0.0)
  (life, age) = (lives.floor(), lives.floor_mod(1.0))
  start = (vec(scatter(number, life + 1.0), scatter(number + 0.5, life)) * 2.0 - 1.0) * extent
  if river.bank_at(start) is not none { return }
  tail = start + surface_flow(river, start, time) * (age * streak_seconds)
  middle = tail + surface_flow(river, tail, time) * 0.8
  head = middle + surface_flow(river, middle, time) * 0.8

  pen.global_alpha = age * (1.0 - age) * 1.2
  pen.begin_path()
  pen.move_to(tail.x, tail.y)
  pen.quadratic_curve_to(middle.x, middle.y, head.x, head.y)
  stroke(pen, "#d6f1ff", 1.0 + scatter(number, 9.0) * 1.4)
}

// Beyond the rocks, the river just runs downstream.
fn surface_flow(river: River, place: Vec, time: F64) -> Vec {
  if place.y.abs() > half_length { vec(0, 24) } else { river.flow(place, time) }
}
