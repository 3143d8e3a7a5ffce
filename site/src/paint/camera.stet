// Fits the pool into the canvas. On a tall screen it's turned, so that the den is at the bottom.
import math { pi }
import ../plane { Vec, direction, vec }
import ../river { River, half_length }

// This much of each bank always shows. On a tall screen the banks meet the scoreboard and the
// advice, so enough shows for the cubs' names and the whole den.
const bank_depth = 105.0
const tall_bank_depth = 130.0

// The canvas's top and bottom are kept clear for the scoreboard and the dock, in pixels. On a
// narrow screen, the advice takes up to four lines between the dock's buttons.
pub const top_inset = 60.0

fn bottom_inset(width: F64) -> F64 {
  if width < 560.0 { 76.0 } else { 44.0 }
}

// `size` is the canvas's, and `origin` is where in it the middle of the pool is. Both are in
// pixels.
pub data Camera { size: Vec, origin: Vec, scale: F64, angle: F64 }

pub fn Camera.new(size: Vec, river: River, has_scoreboard: Bool = true) -> Camera {
  (top, bottom) = if has_scoreboard { (top_inset, bottom_inset(size.x)) } else { (12.0, 12.0) }
  room = vec(size.x, max(size.y - top - bottom, size.y / 2.0))
  is_tall = room.y > room.x
  depth = if is_tall and has_scoreboard { tall_bank_depth } else { bank_depth }
  (across, along) = (2.0 * (river.half_width + depth), 2.0 * (half_length + 14.0))
  scale = if is_tall {
    min(room.x / along, room.y / across)
  } else {
    min(room.x / across, room.y / along)
  }

  Camera {
    size,
    origin: vec(size.x, size.y + top - bottom) / 2.0,
    scale: max(scale, 0.05),
    angle: if is_tall { -pi / 2.0 } else { 0.0 },
  }
}

pub fn Camera.to_screen(self, place: Vec) -> Vec {
  @origin + place.rotate(direction(@angle)) * @scale
}

pub fn Camera.is_tall(self) -> Bool { @angle != 0.0 }

// The direction on the river that's down on the screen. Shadows fall that way.
pub fn Camera.down(self) -> Vec { vec(0, 1).rotate(direction(-@angle)) }

// Everything that shows is within this far of the pool's middle, in x and in y.
pub fn Camera.extent(self) -> Vec {
  (@size / (2.0 * @scale)).rotate(direction(@angle)).abs() + 40.0
}

test "the whole pool shows, with the den on the left of a wide window or at the foot of a tall one" {
  river = River { half_width: 395.0, current: :wheel, speed: 0.0 }
  wide = Camera(vec(1000, 900), river)
  expect wide.to_screen(vec(-500, 0)) == vec(0, 458)

  tall = Camera(vec(400, 661), river)
  expect (tall.to_screen(vec(-525, 0)) - vec(200, 585)).length() < 1e-9
  expect (tall.to_screen(tall.down() * 2.0) - vec(200, 323.5)).length() < 1e-9
}
