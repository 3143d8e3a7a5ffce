// A fox seen from above, with her nose along the x axis. Cubs are drawn the same way, but smaller.
import browser
import ./pen { Pen, fill, fill_circle, fill_oval, fill_polygon, placed, stroke_line }
import ../plane { Vec, vec }

const cream = "#fff6ea"
const sock = "#38221c"

pub data Coat { fur: Text, back: Text }

pub const vixen = Coat { fur: "#ee7527", back: "#d55a18" }
pub const cub_coat = Coat { fur: "#e08a45", back: "#b9662f" }

// `stretch` runs from -1 in a full crouch to 1 in mid leap. `stride` and `wag` swing from -1 to 1.
pub data Pose {
  stretch: F64 = 0.0,
  stride: F64 = 0.0,
  wag: F64 = 0.0,
  head_size: F64 = 1.0,
  tail_size: F64 = 1.0,
}

// Where her neck is. A cub that she carries hangs just beyond it.
pub fn Pose.neck(self) -> Vec { vec(10.0 + 3.5 * @stretch, 0) }

pub fn paint_body(pen: Pen, coat: Coat, pose: Pose) {
  length = 13.0 + 3.0 * pose.stretch
  for side in [-1.0, 1.0] {
    reach = 11.0 * max(pose.stretch, 0.0)
    swing = 5.0 * pose.stride * side
    stroke_line(pen, [vec(5, 4.0 * side), vec(9.0 + reach + swing, 6.0 * side)], sock, 3.4)
    stroke_line(pen, [vec(-7, 5.0 * side), vec(-7.0 - reach - swing, 8.0 * side)], sock, 3.4)
  }

  placed(
    pen,
    vec(3.0 - length, 0),
    pose.wag * 0.3,
    pose.tail_size,
    () => paint_tail(pen, coat, pose.wag),
  )
  fill_oval(pen, vec(0, 0), vec(length, 7.2 - pose.stretch), coat.fur)
  fill_oval(pen, vec(-1, 0), vec(length - 3.0, 3), coat.back)
}

fn paint_tail(pen: Pen, coat: Coat, wag: F64) {
  tip = vec(-29, -6.0 * wag)
  pen.begin_path()
  pen.move_to(1, 0)
  pen.bezier_curve_to(-8, -8, -20, -9, tip.x, tip.y)
  pen.bezier_curve_to(-20, 9, -8, 8, 1, 0)
  fill(pen, coat.fur)
  pen.clip()
  fill_polygon(pen, mirrored([vec(-17, 0), vec(-21, 3), vec(-19, 12), vec(-32, 12)]), cream)
}

pub fn paint_head(pen: Pen, coat: Coat, pose: Pose) {
  placed(pen, pose.neck(), 0, pose.head_size, () => {
    fill_polygon(pen, mirrored([vec(-1, 5), vec(2.5, 9), vec(8, 5), vec(15, 1.2)]), cream)
    fill_polygon(
      pen,
      mirrored([vec(-3, 3), vec(0, 7), vec(5, 5.6), vec(9, 2.2), vec(15, 0.8)]),
      coat.fur,
    )
    fill_circle(pen, vec(15, 0), 1.6, sock)
    for side in [-1.0, 1.0] {
      fill_polygon(pen, [vec(2, 6.5 * side), vec(-6, 9.0 * side), vec(-1.5, 1.8 * side)], sock)
      fill_polygon(
        pen,
        [vec(2.2, 6.2 * side), vec(-2.5, 6.6 * side), vec(-0.8, 2.0 * side)],
        coat.back,
      )
      fill_circle(pen, vec(6.4, 2.9 * side), 1.0, sock)
    }
  })
}

// A whole shape, from the corners down one side of it.
fn mirrored(half: [Vec]) -> List<Vec> {
  half + half.reversed().map(corner => vec(corner.x, -corner.y))
}
