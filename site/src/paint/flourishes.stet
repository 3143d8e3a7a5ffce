// The spray, the ripples and the hearts that follow an event. Each is drawn from its age alone.
import browser
import math { tau }
import ./camera { Camera }
import ./pen { Pen, fill, fill_circle, placed, stroke_circle, stroke_line }
import ../game { Event }
import ../plane { Vec, direction, scatter }

const lifetime = 1.3

// `place` is where the fox was at the time, and `age` runs from 0 to 1.
pub data Flourish { event: Event, place: Vec, age: F64 = 0.0 }

pub fn grow_older(edit flourishes: List<Flourish>, seconds: F64) {
  for edit flourish in flourishes { flourish.age += seconds / lifetime }
  flourishes.retain(flourish => flourish.age < 1.0)
}

pub fn paint_flourish(pen: Pen, camera: Camera, flourish: Flourish) {
  (place, age) = (flourish.place, flourish.age)
  match flourish.event {
    :leapt | :landed_ashore => paint_spray(pen, place, age * 2.0, 9, 30, "#ffffff")
    :turned => paint_ring(pen, place, age * 3.0, 44, "#ffc163")
    :cracked(line) => paint_crack(pen, line, age)
    :splashed(_) => {
      for size in [40.0, 65.0, 90.0] { paint_ring(pen, place, age, size, "#dff4ff") }
      paint_spray(pen, place, age * 1.4, 26, 70, "#bfe9ff")
    }
    :picked_up(_) | :picked_up_fish => paint_hearts(pen, camera, place, age, 2)
    :brought_home(_) => paint_hearts(pen, camera, place, age, 8)
  }

  pen.global_alpha = 1.0
}

// Starts fast and slows to a stop.
fn eased(age: F64) -> F64 { 1.0 - (1.0 - age).powi(3) }

fn paint_crack(pen: Pen, line: [Vec], age: F64) {
  pen.global_alpha = max(1.0 - age * 4.0, 0.0)
  stroke_line(pen, line, "rgb(110 225 255 / 0.55)", 9)
  stroke_line(pen, line, "#0f3f66", 2.2)
  for point in line { paint_spray(pen, point, age * 1.7, 2, 30, "#cfeeff") }
}

fn paint_spray(pen: Pen, place: Vec, age: F64, count: Int, reach: F64, color: Str) {
  if age >= 1.0 { return }
  pen.global_alpha = 1.0 - age * age
  for i in 0..count {
    seed = place.x + F64(i)
    flight = direction(scatter(seed, 1.0) * tau) * (reach * (0.25 + scatter(seed, 2.0) * 0.75))
    fill_circle(
      pen,
      place + flight * eased(age),
      (1.2 + scatter(seed, 3.0) * 2.4) * (1.0 - age / 2.0),
      color,
    )
  }
}

fn paint_ring(pen: Pen, place: Vec, age: F64, size: F64, color: Str) {
  if age >= 1.0 { return }
  pen.global_alpha = (1.0 - age) * 0.8
  stroke_circle(pen, place, size * eased(age), color, 2.5)
}

fn paint_hearts(pen: Pen, camera: Camera, place: Vec, age: F64, count: Int) {
  pen.global_alpha = 1.0 - age.powi(3)
  for i in 0..count {
    flight = direction(F64(i) * 2.4) * (24.0 + scatter(F64(i), 1.0) * 34.0) - camera.down() * 44.0
    placed(
      pen,
      place + flight * eased(age),
      -camera.angle,
      0.7 + scatter(F64(i), 2.0) * 0.6,
      () => {
        pen.begin_path()
        pen.move_to(0, 7)
        pen.bezier_curve_to(-14, -3, -5, -11, 0, -3)
        pen.bezier_curve_to(5, -11, 14, -3, 0, 7)
        fill(pen, "#f2566e")
      },
    )
  }
}
