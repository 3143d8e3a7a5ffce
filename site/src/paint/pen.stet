// Shorter ways to draw the shapes that the rest of the picture is made of.
import browser
import math { tau }
import ./camera { Camera }
import ../plane { Vec }

pub type Pen = CanvasRenderingContext2D

// Makes the pen draw in the window's pixels, on a canvas with `density` dots to a pixel.
pub fn use_pixels(pen: Pen, density: F64) {
  pen.reset_transform()
  pen.scale(density, density)
}

// Makes the pen draw in the river's units.
pub fn look_through(pen: Pen, camera: Camera, density: F64) {
  use_pixels(pen, density)
  pen.translate(camera.origin.x, camera.origin.y)
  pen.rotate(camera.angle)
  pen.scale(camera.scale, camera.scale)
  pen.line_cap = :round
  pen.line_join = :round
}

// Draws something about its own origin, moved to `place`, turned and scaled.
pub fn placed(pen: Pen, place: Vec, angle: F64, scale: F64, draw: fn()) {
  pen.save()
  pen.translate(place.x, place.y)
  pen.rotate(angle)
  pen.scale(scale, scale)
  draw()
  pen.restore()
}

pub fn trace_line(pen: Pen, points: [Vec]) {
  pen.begin_path()
  for point in points { pen.line_to(point.x, point.y) }
}

pub fn fill_polygon(pen: Pen, corners: [Vec], color: Str) {
  trace_line(pen, corners)
  fill(pen, color)
}

pub fn stroke_line(pen: Pen, points: [Vec], color: Str, width: F64) {
  trace_line(pen, points)
  stroke(pen, color, width)
}

pub fn fill_oval(pen: Pen, center: Vec, radii: Vec, color: Str) {
  placed(pen, center, 0, 1, () => {
    pen.scale(radii.x, radii.y)
    fill_circle(pen, Vec.zero(), 1, color)
  })
}

pub fn fill_circle(pen: Pen, center: Vec, radius: F64, color: Str) {
  pen.begin_path()
  pen.arc(center.x, center.y, radius, 0, tau)
  fill(pen, color)
}

pub fn stroke_circle(pen: Pen, center: Vec, radius: F64, color: Str, width: F64) {
  pen.begin_path()
  pen.arc(center.x, center.y, radius, 0, tau)
  stroke(pen, color, width)
}

pub fn fill(pen: Pen, color: Str) {
  pen.fill_style = color
  pen.fill()
}

pub fn stroke(pen: Pen, color: Str, width: F64) {
  pen.stroke_style = color
  pen.line_width = width
  pen.stroke()
}
