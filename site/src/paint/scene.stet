// Paints a whole frame, from the water up.
import browser
import ./aim
import ./foxes
import ./labels
import ../forecast { forecast }
import ./camera { Camera }
import ./floes { paint_floes }
import ./land { paint_land }
import ./light { Light }
import ./pen { Pen, look_through, use_pixels }
import ./water { paint_water }
import ../game { Game }
import ../plane { vec }
import ../river { River }

// All that the land's picture depends on. `density` is the canvas's dots to a pixel.
pub data Setting { camera: Camera, density: F64, river: River, light: Light }

pub fn Setting.new(river: River, light: Light) -> Setting {
  (width, height) = Window.size()
  camera = Camera(vec(F64(width), F64(height)), river)
  Setting { camera, density: window.device_pixel_ratio.clamp(1.0, 2.0), river, light }
}

pub type Painter { pen: Pen, land: Pen, setting: Setting? = none }

pub fn Painter.new(canvas: HTMLCanvasElement) -> Painter? {
  Painter {
    pen: try canvas.get_context("2d"),
    land: try document.create_element("canvas").get_context("2d"),
  }
}

// Sizes the canvas and paints the land afresh, if the setting has changed.
pub fn Painter.prepare(edit self, setting: Setting) {
  if @setting == setting { return }
  @setting = setting
  dots = setting.camera.size * setting.density
  for pen in [@pen, @land] {
    pen.canvas.width = dots.x.to_int_clamped(1, 8192)
    pen.canvas.height = dots.y.to_int_clamped(1, 8192)
  }

  look_through(@land, setting.camera, setting.density)
  paint_land(@land, setting.camera, setting.river, setting.light)
}

pub fn Painter.paint(self, game: Game) {
  setting = @setting else return
  (pen, camera, light) = (@pen, setting.camera, setting.light)
  outlook = forecast(game)

  look_through(pen, camera, setting.density)
  paint_water(pen, camera, game.river, light, game.time)
  if game.fox is :swimming(_) { foxes.paint_swimmer(pen, game) }
  paint_floes(pen, camera, game.ice.floes, game.family.load())
  @lay_land()
  if outlook is some(it) and it.landing is :ice(split) {
    aim.paint_split(pen, game, split, it.is_safe)
  }

  use_pixels(pen, setting.density)
  labels.paint_capacities(pen, camera, game)
  labels.paint_cub_names(pen, camera, game)

  look_through(pen, camera, setting.density)
  foxes.paint_cubs(pen, camera, game)
  if game.can_leap() { aim.paint_sightline(pen, game) }
  if game.fox is not :swimming(_) { foxes.paint_fox(pen, camera, game, game.facing()) }
  if outlook is some(it) {
    aim.paint_mark(pen, game, it)
    use_pixels(pen, setting.density)
    labels.paint_verdict(pen, camera, it)
  }
}

fn Painter.lay_land(self) {
  @pen.save()
  @pen.reset_transform()
  @pen.draw_image(@land.canvas, 0, 0)
  @pen.restore()
}
