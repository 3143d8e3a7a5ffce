// Paints a whole frame, from the water up.
import browser
import ./aim
import ./camera { Camera }
import ./fish { lie_of, paint_fish }
import ./floes { paint_floes }
import ./flourishes { Flourish, paint_flourish }
import ./foxes
import ./labels
import ./land { paint_land }
import ./light { Light }
import ./pen { Pen, look_through, use_pixels }
import ./sky
import ./water { paint_current, paint_water }
import ../forecast { Forecast, forecast }
import ../game { Game }
import ../plane { vec }
import ../river { River }

// All that the backdrop depends on. `density` is the canvas's dots to a pixel.
pub data Setting { camera: Camera, density: F64, river: River, light: Light }

pub fn Setting.new(
  canvas: HTMLCanvasElement,
  river: River,
  light: Light,
  has_scoreboard: Bool,
) -> Setting {
  size = vec(F64(canvas.client_width), F64(canvas.client_height))
  density = window.device_pixel_ratio.clamp(1.0, 2.0)
  Setting { camera: Camera(size, river, has_scoreboard: has_scoreboard), density, river, light }
}

// The backdrop is a second canvas, off the screen, with all that doesn't move.
pub type Painter { pen: Pen, backdrop: Pen, setting: Setting? = none }

pub fn Painter.new(canvas: HTMLCanvasElement) -> Painter? {
  Painter {
    pen: try canvas.get_context("2d"),
    backdrop: try document.create_element("canvas").get_context("2d"),
  }
}

// Sizes the canvas and paints the backdrop afresh, if the setting has changed.
pub fn Painter.prepare(edit self, setting: Setting) {
  if @setting == setting { return }
  @setting = setting
  dots = setting.camera.size * setting.density
  for pen in [@pen, @backdrop] {
    pen.canvas.width = dots.x.to_int_clamped(1, 8192)
    pen.canvas.height = dots.y.to_int_clamped(1, 8192)
  }

  look_through(@backdrop, setting.camera, setting.density)
  paint_water(@backdrop, setting.camera, setting.river, setting.light)
  if setting.light == :night { sky.paint_aurora(@backdrop, setting.river) }
  paint_land(@backdrop, setting.camera, setting.river, setting.light)
}

pub fn Painter.paint(self, game: Game, fox_facing: F64, flourishes: [Flourish]) {
  setting = @setting else return
  (pen, camera) = (@pen, setting.camera)
  outlook = forecast(game)
  pen.reset_transform()
  pen.draw_image(@backdrop.canvas, 0, 0)

  look_through(pen, camera, setting.density)
  paint_river(pen, setting, game, outlook)
  if lie_of(camera, game) is some(lie) { paint_fish(pen, lie) }

  use_pixels(pen, setting.density)
  numbers = labels.capacity_labels(camera, game, outlook)
  labels.paint_capacities(pen, camera, numbers)
  labels.paint_cub_names(pen, camera, game, setting.light.snow)

  look_through(pen, camera, setting.density)
  for flourish in flourishes { paint_flourish(pen, camera, flourish) }
  foxes.paint_cubs(pen, camera, game)
  if game.can_leap() { aim.paint_sightline(pen, game, numbers) }
  if game.fox is not :swimming(_) { foxes.paint_fox(pen, camera, game, fox_facing) }
  if outlook is some(it) { aim.paint_mark(pen, game, it) }

  use_pixels(pen, setting.density)
  if outlook is some(it) { labels.paint_verdict(pen, camera, it) }
  if not Window.matches_media("(prefers-reduced-motion: reduce)") {
    sky.paint_snowfall(pen, camera, game.time)
  }
}

// The water, and what floats or swims in it.
fn paint_river(pen: Pen, setting: Setting, game: Game, outlook: Forecast?) {
  paint_current(pen, setting.camera, game.river, game.time)
  if game.fox is :swimming(_) { foxes.paint_swimmer(pen, setting.camera, game) }
  paint_floes(pen, setting.camera, game.ice.floes, game.load())
  if outlook is some(it) and it.landing is :ice(split) {
    aim.paint_split(pen, game, split, it.is_safe)
  }
}
