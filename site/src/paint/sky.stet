// What comes from overhead: a little falling snow, and at night the aurora's glow on the water.
import browser
import ./camera { Camera }
import ./pen { Pen, fill_circle, stroke_line }
import ../plane { scatter, vec }
import ../river { River }

// This is drawn in the window's pixels.
pub fn paint_snowfall(pen: Pen, camera: Camera, time: F64) {
  for i in 0..45 {
    flake = F64(i)
    nearness = 0.4 + scatter(flake, 1.0) * 0.6
    x = scatter(flake, 2.0) * camera.size.x + time * 14.0 * nearness + (time + flake).sin() * 10.0
    y = scatter(flake, 3.0) * camera.size.y + time * 34.0 * nearness
    place = vec(x.floor_mod(camera.size.x), y.floor_mod(camera.size.y))
    fill_circle(pen, place, 2.0 * nearness, "rgb(255 255 255 / 0.55)")
  }
}

// Curtains of light, each made of many faint rays.
pub fn paint_aurora(pen: Pen, river: River, time: F64) {
  for (middle, hue) in [(-170.0, 155.0), (20.0, 175.0), (190.0, 275.0)] {
    for ray in -32..=32 {
      across = F64(ray) / 32.0
      x = across * (river.half_width - 70.0)
      y = middle + 50.0 * (across * 3.5 + time * 0.25 + middle).sin()
      shimmer = 0.6 + 0.4 * (across * 17.0 + time * 0.9 + middle).sin()
      glow = "hsl({hue} 90% 60% / {0.085 * shimmer * (1.0 - across.powi(4))})"
      for length in [24.0, 84.0] {
        stroke_line(pen, [vec(x, y), vec(x + 6.0, y - length * shimmer)], glow, 17)
      }
    }
  }
}
