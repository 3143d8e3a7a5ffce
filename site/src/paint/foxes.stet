// Puts the fox and her cubs where the game says that they are, in poses that suit what they're
// doing.
import browser
import math { pi }
import ./animal { Pose, cub_coat, paint_body, paint_head, vixen }
import ./camera { Camera }
import ./fish { Lie, carried_reach, carried_size, paint_fish }
import ./land { den_place }
import ./pen { Pen, fill_oval, placed, stroke_circle }
import ../family { Cub }
import ../fox
import ../game { Game }
import ../plane { Vec, angle_of, direction, vec }

const fox_scale = 1.25
const shadow = "rgb(15 30 65 / 0.22)"

pub fn paint_fox(pen: Pen, camera: Camera, game: Game, facing: F64) {
  height = if game.fox is :leaping(leap) { (leap.progress() * pi).sin() } else { 0.0 }
  pose = pose_of(game, height)
  placed(
    pen,
    game.place() + camera.down() * 3.0,
    facing,
    1,
    () => fill_oval(pen, vec(-4, 0), vec(27, 10), shadow),
  )
  placed(
    pen,
    game.place() - camera.down() * (height * 24.0),
    facing,
    fox_scale + height * 0.4,
    () => {
      paint_body(pen, vixen, pose)
      paint_head_and_load(pen, camera, game, pose)
    },
  )
}

fn pose_of(game: Game, height: F64) -> Pose {
  if game.held_seconds is some(held) {
    return Pose {
      stretch: -fox.reach_after(held) / fox.longest_leap,
      wag: (game.time * 15.0).sin() * 0.45,
    }
  }

  stride = if game.fox is :trotting(_) { (game.time * 22.0).sin() } else { 0.0 }
  Pose { stretch: height, stride, wag: (game.time * 2.4).sin() * (1.0 - height) }
}

// Only her head shows while she swims, with rings spreading out behind it.
pub fn paint_swimmer(pen: Pen, camera: Camera, game: Game) {
  placed(pen, game.place(), game.facing(), fox_scale, () => {
    for ring in 0..4 {
      age = (game.time * 1.5 + F64(ring) / 4.0).floor_mod(1.0)
      stroke_circle(
        pen,
        vec(12.0 - age * 70.0, 0),
        11.0 + age * 15.0,
        "rgb(225 245 255 / {0.6 * (1.0 - age)})",
        1.6,
      )
    }

    fill_oval(pen, vec(-6, 0), vec(22, 7), "rgb(215 105 40 / 0.5)")
    paint_head_and_load(pen, camera, game, Pose {})
  })
}

// The fish goes in her mouth, or across her back if a cub is there.
fn has_fish_on_back(game: Game) -> Bool {
  game.fish == :carried and game.family.carried() is not none
}

// From her spine to the outside of a hind paw.
const paw_reach = 12.0

// How far she and what she carries stick out to either side.
pub fn fox_half_width(camera: Camera, game: Game) -> F64 {
  if has_fish_on_back(game) { carried_reach(camera) } else { paw_reach }
}

fn paint_head_and_load(pen: Pen, camera: Camera, game: Game, pose: Pose) {
  if game.fish == :carried {
    place = if has_fish_on_back(game) { vec(-7, 0) } else { pose.neck() + vec(16, 0) }
    paint_fish(pen, Lie { place, angle: pi / 2.0, size: carried_size(camera) / fox_scale })
  }

  if game.family.carried() is some(cub) {
    swing = (game.time * 5.0).sin() * 0.15
    paint_cub(pen, cub, pose.neck() + vec(16, -2), pi / 2.0 + swing, swing * 4.0, size: 0.7)
  }

  paint_head(pen, vixen, pose)
}

// The cubs on the banks fidget, and keep their eyes on their mother.
pub fn paint_cubs(pen: Pen, camera: Camera, game: Game) {
  for i, member in game.family.members {
    place = match member.whereabouts {
      :waiting => waiting_place(game, i)
      :home => den_place(game.river) + vec(6, 0) + direction(den_angles[i % den_angles.size]) * 54.0
      :carried => continue
    }

    beat = game.time * 3.0 + F64(i) * 1.9
    hop = max(beat.sin() - 0.75, 0.0) * 20.0
    fill_oval(pen, place + camera.down() * 2.0, vec(10, 8), shadow)
    paint_cub(
      pen,
      member.cub,
      place - camera.down() * hop,
      angle_of(game.place() - place),
      (beat * 3.0).sin(),
    )
  }
}

// Cubs that are home sit round the den's mouth, and leave the way to the river clear.
const den_angles = [-0.8, 0.8, -1.5, 1.5, 2.1]

pub fn waiting_place(game: Game, index: Int) -> Vec { game.cub_place(index) + vec(14, 0) }

fn paint_cub(pen: Pen, cub: Cub, place: Vec, angle: F64, wag: F64, size: F64 = 1.0) {
  pose = Pose { stretch: -1.3, wag, head_size: 1.35, tail_size: 0.62 }
  placed(pen, place, angle, size * (0.62 + 0.06 * F64(cub.kilos)), () => {
    paint_body(pen, cub_coat, pose)
    paint_head(pen, cub_coat, pose)
  })
}
