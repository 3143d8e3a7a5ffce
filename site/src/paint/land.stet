// The banks, the woods, the den and the rocks. None of it moves, so it's painted once and kept.
import browser
import math { tau }
import ./camera { Camera }
import ./light { Light }
import ./pen { Pen, fill_circle, fill_oval, fill_polygon, stroke_line }
import ../plane { Vec, direction, distance, scatter, vec }
import ../river { Bank, River, half_length }

const shadow = "rgb(20 35 70 / 0.2)"

pub fn den_place(river: River) -> Vec { river.lookout(:home, 0.0) - vec(62, 0) }

pub fn paint_land(pen: Pen, camera: Camera, river: River, light: Light) {
  for end in [-1.0, 1.0] { paint_weir(pen, camera, river, light, end) }
  for bank in Bank.all {
    paint_bank(pen, camera.extent(), river, light, bank)
    paint_thaw(pen, camera.extent(), river, light, bank)
    paint_woods(pen, camera, river, light, bank)
  }

  paint_den(pen, camera, light, den_place(river))
}

// The water's edge from one end of the picture to the other, moved inland by `inset`.
fn shoreline(extent: Vec, river: River, bank: Bank, inset: fn(F64) -> F64) -> List<Vec> {
  List.filled_by(241, i => {
    y = (F64(i) / 120.0 - 1.0) * extent.y
    vec(river.shore(bank, y) + inset(y) * bank.side, y)
  })
}

fn paint_bank(pen: Pen, extent: Vec, river: River, light: Light, bank: Bank) {
  back = [extent * vec(bank.side, 1), extent * vec(bank.side, -1)]
  edge = shoreline(extent, river, bank, _ => 0.0)
  stroke_line(pen, edge, "rgb(255 255 255 / 0.07)", 46)
  stroke_line(pen, edge, "rgb(255 255 255 / 0.16)", 14)
  fill_polygon(pen, edge + back, light.shade)
  fill_polygon(
    pen,
    shoreline(extent, river, bank, y => 7.0 + 3.0 * (y / 15.0).sin()) + back,
    light.snow,
  )

  // The ground rises in drifts, each a little more shaded than the last.
  pen.global_alpha = 0.22
  for depth in [78.0, 150.0, 250.0] {
    drift = shoreline(extent, river, bank, y => depth + 17.0 * (y / 64.0 + depth).sin())
    fill_polygon(pen, drift + back, light.shade)
  }

  pen.global_alpha = 1.0
}

// Tufts of last year's grass and the first crocuses show through the snow.
fn paint_thaw(pen: Pen, extent: Vec, river: River, light: Light, bank: Bank) {
  for i in 0..(extent.y / 9.0).to_int_clamped(0, 200) {
    seed = F64(i) + bank.side / 4.0
    y = (scatter(seed, 1.0) * 2.0 - 1.0) * extent.y
    root = vec(river.shore(bank, y) + bank.side * (14.0 + scatter(seed, 2.0) * 100.0), y)
    fill_oval(pen, root, vec(5, 3.5), light.shade)
    for blade in 0..5 {
      tip = root + direction(scatter(seed, F64(blade) + 3.0) * tau) * 7.0
      if i % 4 == 0 {
        fill_circle(pen, root.mix(tip, 0.5), 1.9, if i % 8 == 0 { "#9b7ad6" } else { "#f0c04a" })
      } else {
        stroke_line(pen, [root, tip], "#a8966c", 1.0)
      }
    }
  }
}

fn paint_woods(pen: Pen, camera: Camera, river: River, light: Light, bank: Bank) {
  spacing = 58.0
  rows = (camera.extent().y / spacing).to_int_clamped(0, 40) + 1
  for column in 0..((camera.extent().x - river.half_width) / spacing).to_int_clamped(0, 40) + 2 {
    for row in -rows..=rows {
      seed = F64(row * 50 + column) + bank.side / 4.0
      y = (F64(row) + scatter(seed, 1.0) * 0.8) * spacing
      inland = 122.0 + (F64(column) + scatter(seed, 2.0) * 0.8) * spacing - min(y.abs() / 9.0, 50.0)
      place = vec(river.shore(bank, y) + bank.side * inland, y)
      is_clearing = scatter(seed, 3.0) < 0.22 or distance(place, den_place(river)) < 84.0
      if not is_clearing { paint_pine(pen, camera, light, place, seed) }
    }
  }
}

fn paint_pine(pen: Pen, camera: Camera, light: Light, place: Vec, seed: F64) {
  radius = 22.0 + scatter(seed, 4.0) * 16.0
  fill_polygon(pen, star(place + camera.down() * 10.0, radius * 1.05, seed), shadow)
  for tier in 0..4 {
    boughs = star(
      place - camera.down() * F64(tier) * 2.5,
      radius * (1.0 - F64(tier) * 0.24),
      seed + F64(tier),
    )
    fill_polygon(pen, boughs, light.pine)
    pen.global_alpha = [0.0, 0.13, 0.3, 0.85][tier]
    fill_polygon(pen, boughs, light.snow)
    pen.global_alpha = 1.0
  }
}

fn star(center: Vec, radius: F64, seed: F64) -> List<Vec> {
  List.filled_by(20, i => {
    reach = if i % 2 == 0 { 0.88 + scatter(seed, F64(i)) * 0.2 } else { 0.66 }
    center + direction(seed + F64(i) * tau / 20.0) * (radius * reach)
  })
}

// The line of rocks that holds the ice in at one end of the pool.
fn paint_weir(pen: Pen, camera: Camera, river: River, light: Light, end: F64) {
  count = (river.half_width / 46.0).to_int_clamped(1, 40)
  for i in -count..=count {
    seed = F64(i) + end / 4.0
    radius = 10.0 + scatter(seed, 1.0).powi(2) * 17.0
    y = end * (half_length + radius * 0.8 + scatter(seed, 3.0) * 9.0)
    place = vec((F64(i) + scatter(seed, 2.0) * 0.6) * 46.0, y)
    fill_polygon(pen, lump(place + vec(0, 4), radius + 7.0, seed), "rgb(255 255 255 / 0.07)")
    fill_polygon(pen, lump(place, radius + 3.0, seed), "rgb(255 255 255 / 0.14)")
    paint_rock(pen, camera, light, lump(place, radius, seed))
  }
}

// Each face of a rock is lit by how far it tilts toward the top of the screen.
fn paint_rock(pen: Pen, camera: Camera, light: Light, corners: [Vec]) {
  peak = corners[0].mix(corners[3], 0.45) - camera.down() * 3.0
  fill_polygon(pen, corners, "#343e52")
  for i, corner in corners {
    next = corners[(i + 1) % corners.size]
    pen.global_alpha =
      0.3 - 0.3 * (corner.mix(next, 0.5) - peak).normalize_or_zero().dot(camera.down())
    fill_polygon(pen, [peak, corner, next], light.shade)
  }

  pen.global_alpha = 1.0
}

fn lump(center: Vec, radius: F64, seed: F64) -> List<Vec> {
  List.filled_by(
    7,
    i => center
      + direction(seed + F64(i) * tau / 7.0) * (radius * (0.75 + scatter(seed, F64(i)) * 0.45)),
  )
}

// A hole under a heap of boulders, with its mouth toward the river.
fn paint_den(pen: Pen, camera: Camera, light: Light, place: Vec) {
  fill_polygon(pen, lump(place + vec(10, 0), 48, 2), "rgb(150 110 70 / 0.16)")
  fill_polygon(pen, lump(place + vec(2, 0), 34, 5), "#a8845e")
  fill_oval(pen, place - vec(6, 0), vec(22, 19), "#2b1b15")
  for (x, y, radius) in [
    (-3.0, -27.0, 15.0), (-5.0, 28.0, 16.0), (-25.0, -19.0, 19.0), (-27.0, 20.0, 18.0),
    (-30.0, 0.0, 22.0),
  ] {
    fill_polygon(pen, lump(place + vec(x, y) + camera.down() * 5.0, radius, x), shadow)
    paint_rock(pen, camera, light, lump(place + vec(x, y), radius, x))
  }
}
