// What all the drawings share.
import browser
import math { tau }
import ../rules/glider { span }

pub type Pen = CanvasRenderingContext2D

// A canvas that's ready to draw on. Its size is in CSS pixels.
pub data Sheet { pen: Pen, width: F64, height: F64 }

// Clears a canvas, and matches its pixels to the screen's. It's none while the canvas has no size.
pub fn fresh_sheet(canvas: HTMLCanvasElement) -> Sheet? {
  pen = try canvas.get_context("2d")
  (width, height) = (F64(canvas.client_width), F64(canvas.client_height))
  if width < 1.0 or height < 1.0 { return none }
  density = min(window.device_pixel_ratio, 2.0)
  (across, down) = (whole(width * density), whole(height * density))
  if canvas.width != across or canvas.height != down {
    canvas.width = across
    canvas.height = down
  }

  pen.set_transform(density, 0, 0, density, 0, 0)
  pen.clear_rect(0, 0, width, height)
  pen.line_cap = :round
  pen.line_join = :round
  Sheet { pen, width, height }
}

// The rules measure in thousandths of a span, and the drawings in spans.
pub fn spans(length: Int) -> F64 { F64(length) / F64(span) }

pub fn whole(x: F64) -> Int { x.floor().to_int_clamped() }

// A number from 0 to 1 that looks random, but is the same in every frame.
pub fn scatter(index: Int, salt: Int) -> F64 {
  ((F64(index % 5000) * 12.9898 + F64(salt) * 78.233).sin() * 43758.5453).floor_mod(1.0)
}

pub fn trace_path(pen: Pen, points: [(F64, F64)]) {
  pen.begin_path()
  for (x, y) in points { pen.line_to(x, y) }
}

pub fn fill_shape(pen: Pen, color: Str, points: [(F64, F64)]) {
  trace_path(pen, points)
  pen.fill_style = color
  pen.fill()
}

pub fn stroke_line(pen: Pen, color: Str, width: F64, points: [(F64, F64)]) {
  trace_path(pen, points)
  pen.stroke_style = color
  pen.line_width = width
  pen.stroke()
}

pub fn fill_box(pen: Pen, color: Str, x: F64, y: F64, width: F64, height: F64) {
  pen.fill_style = color
  pen.fill_rect(x, y, width, height)
}

pub fn fill_oval(pen: Pen, color: Str, x: F64, y: F64, radius_x: F64, radius_y: F64) {
  pen.begin_path()
  pen.ellipse(x, y, radius_x, radius_y, 0, 0, tau)
  pen.fill_style = color
  pen.fill()
}

pub fn fill_circle(pen: Pen, color: Str, x: F64, y: F64, radius: F64) {
  fill_oval(pen, color, x, y, radius, radius)
}

// The color has to be written as #rrggbb, since this adds an opacity to it.
pub fn glow(pen: Pen, color: Str, x: F64, y: F64, radius: F64) {
  light = pen.create_radial_gradient(x, y, 0, x, y, radius)
  light.add_color_stop(0, "{color}a0")
  light.add_color_stop(0.4, "{color}38")
  light.add_color_stop(1, "{color}00")
  pen.fill_style = light
  pen.fill_rect(x - radius, y - radius, 2.0 * radius, 2.0 * radius)
}

// A gradient whose colors are evenly spaced between two heights.
pub fn fade(pen: Pen, from: F64, to: F64, colors: [Str]) -> CanvasGradient {
  gradient = pen.create_linear_gradient(0, from, 0, to)
  for index, color in colors {
    gradient.add_color_stop(F64(index) / F64(colors.size - 1), color)
  }

  gradient
}
