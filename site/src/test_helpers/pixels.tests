// Reads the canvas back at a place on the twin's river, and names the colors that are drawn there.
import math { tau }
import test_tabs { TestColor }
import ./reading { river }
import ./twin { Twin, pass }
import ../fracture { to_vec }
import ../level { Level }
import ../paint/camera { Camera }
import ../plane { Vec, direction }

pub table Display | width: Int | height: Int | pixel_ratio: F64 {
  desktop         | 820        | 772         | 1.0
  small_window    | 480        | 400         | 2.0
  phone           | 390        | 700         | 2.0
  small_phone     | 320        | 568         | 2.0
  sideways_phone  | 800        | 360         | 2.0
}

// No snow falls, so that no flake can lie on a pixel that's read.
pub fn open_river(level: Level, display: Display) -> Twin {
  twin = Twin(
    level: level,
    width: display.width,
    height: display.height,
    pixel_ratio: display.pixel_ratio,
  )
  twin.tab.set_reduced_motion(true)
  twin
}

pub fn camera_of(twin: Twin) -> Camera { Camera(twin.window, twin.game.river) }

pub fn color_at(twin: Twin, place: Vec) -> TestColor {
  pixel = camera_of(twin).to_screen(place)
  twin.tab.color_at(river(), pixel.x, pixel.y)
}

// The colors on rings round a place, out to this many pixels.
pub fn colors_around(twin: Twin, place: Vec, pixels: Int) -> List<TestColor> {
  scale = camera_of(twin).scale
  List.filled_by(pixels * 12, i => {
    color_at(twin, place + direction(F64(i) * tau / 12.0) * (F64(i / 12 + 1) / scale))
  })
}

// The color at a corner of each piece of ice. It changes if the ice moves by less than a pixel.
pub fn rim_colors(twin: Twin) -> List<TestColor> {
  twin.game.ice.floes.map(floe => color_at(twin, floe.to_river(to_vec(floe.shape.edges[0].from))))
}

// The page's picture of the twin's ice and fox. Two pages only agree if they're at the same step.
pub fn picture(twin: Twin) -> List<TestColor> {
  expect is_fur(color_at(twin, twin.game.place()))
  rim_colors(twin)
}

// The picture on a page that was left alone for this many frames.
pub fn picture_after_waiting(frames: Int, level: Level = :first_thaw) -> List<TestColor> {
  var twin = Twin(level: level, width: 480, height: 400)
  pass(edit twin, frames)
  seen = picture(twin)
  twin.tab.close()
  seen
}

// Ice that bears twice her load, or a dot that isn't lit.
pub fn is_white(color: TestColor) -> Bool { min(color.r, min(color.g, color.b)) > 240 }

pub fn is_pale_blue(color: TestColor) -> Bool { 150 < color.r < 200 and color.b > 225 }

// Dark ice lets the water show through, so its hue depends on the river.
pub fn is_dark(color: TestColor) -> Bool { color.g < 160 and color.b < 190 }

// The top of a white or a blue floe, or a bank. Water, dark ice and a floe's side are all darker.
pub fn is_pale(color: TestColor) -> Bool { color.g > 190 and color.b > 215 }

pub fn is_green(color: TestColor) -> Bool { color.g > color.r + 40 and color.g > color.b }

pub fn is_red(color: TestColor) -> Bool { color.r > color.g + 20 and color.r > 160 }

// A dot that's lit.
pub fn is_amber(color: TestColor) -> Bool {
  color.r > 230 and 160 < color.g < 210 and color.b < 130
}

pub fn is_fur(color: TestColor) -> Bool { color.r > 200 and 70 < color.g < 130 and color.b < 60 }

pub fn is_cub_fur(color: TestColor) -> Bool {
  color.r > 170 and 90 < color.g < 150 and color.b < 90
}

// The fish.
pub fn is_pink(color: TestColor) -> Bool { color.r > 235 and color.g < 140 and 155 < color.b < 200 }

// The number on a white or a blue floe.
pub fn is_ink(color: TestColor) -> Bool { color.r < 110 and color.g < 150 and 120 < color.b < 180 }

// The number on a dark floe.
pub fn is_pale_ink(color: TestColor) -> Bool {
  200 < color.r < 225 and 225 < color.g < 245 and color.b > 240
}
