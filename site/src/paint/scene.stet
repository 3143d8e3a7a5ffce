// Paints a whole frame, from the water up.
import browser
import ./camera { Camera }
import ./floes { paint_floes }
import ./land { paint_land }
import ./light { Light }
import ./pen { Pen, look_through }
import ./water { paint_water }
import ../game { Game }
import ../plane { vec }
import ../river { River }

// All that the land's picture depends on. `density` is the canvas's dots to a pixel.
pub data Setting { camera: Camera, density: F64, river: River, light: Light }

pub fn Setting.new(river: River, light: Light) -> Setting {
  (width, height) = Window.size()
  camera = Camera(vec(F64(width), F64(height)), river)
  Setting { camera, density: window.device_pixel_ratio.clamp(1.0, 2.0), river, light }
}

pub type Painter { pen: Pen, land: Pen, setting: Setting? = none }

pub fn Painter.new(canvas: HTMLCanvasElement) -> Painter? {
  Painter {
    pen: try canvas.get_context("2d"),
    land: try document.create_element("canvas").get_context("2d"),
  }
}

fn Painter.prepare(edit self, setting: Setting) {
  if @setting == setting { return }
  @setting = setting
  dots = setting.camera.size * setting.density
  for pen in [@pen, @land] {
    pen.canvas.width = dots.x.to_int_clamped(1, 8192)
    pen.canvas.height = dots.y.to_int_clamped(1, 8192)
  }

  look_through(@land, setting.camera, setting.density)
  paint_land(@land, setting.camera, setting.river, setting.light)
}

pub fn Painter.paint(edit self, game: Game, light: Light) {
  setting = Setting(game.river, light)
  @prepare(setting)
  (pen, camera) = (@pen, setting.camera)

  look_through(pen, camera, setting.density)
  paint_water(pen, camera, game.river, light, game.time)
  paint_floes(pen, camera, game.ice.floes, game.family.load(), light)
  @lay_land()
}

fn Painter.lay_land(self) {
  @pen.save()
  @pen.reset_transform()
  @pen.draw_image(@land.canvas, 0, 0)
  @pen.restore()
}
