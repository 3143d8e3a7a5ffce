// The fish, wherever it is. It stops shrinking before the river does, so that it shows on a phone.
import browser
import math { pi }
import ./camera { Camera }
import ./land { den_place }
import ./pen { Pen, fill, fill_circle, placed, stroke, stroke_line }
import ../fracture { to_vec }
import ../game { Game }
import ../plane { Vec, angle_of, direction, vec }

const ink = "#4a1238"

// At its usual size, it reaches this far from its middle.
const half_length = 16.0
const half_width = 8.0

fn fish_size(camera: Camera) -> F64 { max(1.0, 0.55 / camera.scale) }

// It's a little smaller when she carries it, and lies across her.
pub fn carried_size(camera: Camera) -> F64 { 0.85 * fish_size(camera) }
pub fn carried_reach(camera: Camera) -> F64 { half_length * carried_size(camera) }

pub data Lie { place: Vec, angle: F64, size: F64 }

// This is none while she carries it. A shape's frame is centered on the floe that it was first part
// of, and the fish lies side on to that middle, which keeps both its ends off the number.
pub fn lie_of(camera: Camera, game: Game) -> Lie? {
  size = fish_size(camera)
  match game.fish {
    :on_ice(spot) => {
      turn = game.ice.floes[spot.floe].motion.angle
      Lie {
        place: game.ice.place_of(spot),
        angle: turn + angle_of(to_vec(spot.point)) + pi / 2.0,
        size,
      }
    }
    :at_den => Lie { place: den_place(game.river), angle: pi / 2.0, size }
    :carried => none
  }
}

// The nearest place to this one where a circle of this radius is clear of the fish.
pub fn Lie.make_room(self, place: Vec, radius: F64) -> Vec {
  (along, reach) = (direction(@angle), (half_length - half_width) * @size)
  on_spine = @place + along * (place - @place).dot(along).clamp(-reach, reach)
  room = radius + half_width * @size
  if (place - on_spine).length() >= room { return place }
  on_spine + ((place - on_spine).normalize() else along.perpendicular()) * room
}

// The way from the fish to the middle of this floe, in its shape's frame, if the fish lies on it.
pub fn way_from_fish(game: Game, floe: Size) -> Vec? {
  :on_ice(spot) = game.fish else return none
  if spot.floe == floe { game.ice.floes[floe].center - to_vec(spot.point) } else { none }
}

pub fn paint_fish(pen: Pen, lie: Lie) {
  placed(pen, lie.place, lie.angle, lie.size, () => {
    pen.line_join = :round
    pen.begin_path()
    pen.move_to(half_length, 0)
    pen.bezier_curve_to(11, -8.5, -1, -8.5, -9, -1.5)
    pen.line_to(-half_length, -6)
    pen.line_to(-14, 0)
    pen.line_to(-half_length, 6)
    pen.line_to(-9, 1.5)
    pen.bezier_curve_to(-1, 8.5, 11, 8.5, half_length, 0)
    stroke(pen, ink, 2.6)
    fill(pen, "#ff6fb0")
    stroke_line(pen, [vec(6, 3.6), vec(1, 3.6), vec(-3, 2.6)], "#ffd9ea", 1.8)
    fill_circle(pen, vec(10, -1.2), 1.5, ink)
  })
}
