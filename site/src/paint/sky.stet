// What comes from overhead: a little falling snow, and at night the aurora's glow on the water.
import browser
import ./camera { Camera }
import ./pen { Pen, fill_circle, placed }
import ../plane { scatter, vec }
import ../river { River }

// This is drawn in the window's pixels.
pub fn paint_snowfall(pen: Pen, camera: Camera, time: F64) {
  for i in 0..45 {
    flake = F64(i)
    nearness = 0.4 + scatter(flake, 1.0) * 0.6
    x = scatter(flake, 2.0) * camera.size.x + time * 14.0 * nearness + (time + flake).sin() * 10.0
    y = scatter(flake, 3.0) * camera.size.y + time * 34.0 * nearness
    place = vec(x.floor_mod(camera.size.x), y.floor_mod(camera.size.y))
    fill_circle(pen, place, 2.0 * nearness, "rgb(255 255 255 / 0.55)")
  }
}

// Three curtains of light, each made of many narrow rays.
pub fn paint_aurora(pen: Pen, river: River) {
  for (middle, hue) in [(-150.0, 150.0), (50.0, 170.0), (240.0, 280.0)] {
    glow = pen.create_linear_gradient(0, -130, 0, 20)
    for (at, opacity) in [(0.0, 0.0), (0.55, 0.07), (0.85, 0.22), (1.0, 0.0)] {
      glow.add_color_stop(at, "hsl({hue} 90% 60% / {opacity})")
    }

    pen.fill_style = glow
    for ray in -50..=50 {
      across = F64(ray) / 50.0
      y = middle + 50.0 * (across * 3.5 + middle).sin()
      shimmer = 0.65 + 0.35 * (across * 15.0 + middle).sin()
      placed(pen, vec(across * (river.half_width - 50.0), y), 0, 1, () => {
        pen.global_alpha = shimmer * (1.0 - across.powi(4))
        pen.fill_rect(-7, -130, 14, 150)
      })
    }
  }
}
