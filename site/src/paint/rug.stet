// The carpet from above, knot by knot, with its back on the left.
import browser
import ../rules/carpet { Carpet, knots_per_row, place_of }
import ./dyes { border_red, dye_of, gold, ivory }
import ./pen { Pen, Sheet, fill_box, fill_shape, glow, stroke_line }
import ./tiles

// These are in knots, as is all that's drawn here.
const breadth = F64(knots_per_row)
const border = 0.5
const fringe = 1.6
const loose_end = 2.4

// A rug that's too long for the sheet slides along, to keep the knots that come next in view.
pub fn draw_pattern(sheet: Sheet, carpet: Carpet, seconds: F64) {
  draw(sheet, carpet, largest_knot(sheet), seconds)
}

// This shrinks the rug, if need be, to show all that's left of it.
pub fn draw_scrap(sheet: Sheet, carpet: Carpet) {
  length = F64(carpet.area()) / breadth + loose_end + fringe
  draw(sheet, carpet, min(largest_knot(sheet), sheet.width / length), 0.0)
}

fn largest_knot(sheet: Sheet) -> F64 { max((sheet.height / (breadth + 2.0 * border)).floor(), 1.0) }

fn draw(sheet: Sheet, carpet: Carpet, knot_size: F64, seconds: F64) {
  (pen, room) = (sheet.pen, sheet.width / knot_size)
  length = F64(carpet.knots.size) / breadth
  resting = min((room - length) / 2.0, room - length - fringe)
  back = max(resting, loose_end - F64(carpet.unravelled) / breadth)
  pen.translate((back * knot_size).round(), ((sheet.height - breadth * knot_size) / 2.0).round())
  pen.scale(knot_size, knot_size)
  pen.image_smoothing_quality = :high
  draw_warp(pen, length)
  draw_knots(pen, carpet)
  draw_border(pen, carpet, length)
  draw_loose_thread(pen, carpet, seconds)
}

fn draw_warp(pen: Pen, length: F64) {
  for thread in -1..=2 * knots_per_row {
    y = F64(thread) / 2.0 + 0.25
    stroke_line(pen, "{ivory}28", 0.04, [(0.0, y), (length, y)])
    stroke_line(pen, ivory, 0.13, [(length, y), (length + 1.0, y), (length + 1.3, y + 0.08)])
  }
}

// The knots that have gone are drawn faintly, to show what the carpet was.
fn draw_knots(pen: Pen, carpet: Carpet) {
  for knot, motif in carpet.knots {
    place = place_of(knot)
    pen.global_alpha = if knot < carpet.unravelled { 0.1 } else { 1.0 }
    tiles.draw(pen, motif, F64(place.row), F64(place.column), 1.0, is_deep: knot % 2 == 1)
  }

  pen.global_alpha = 1
}

fn draw_border(pen: Pen, carpet: Carpet, length: F64) {
  if carpet.area() == 0 { return }
  for half_row in 2 * (carpet.unravelled / knots_per_row)..2 * (carpet.knots.size / knots_per_row) {
    for y in [-border, breadth] { draw_lozenge(pen, F64(half_row) * border, y, half_row) }
  }

  for half_column in -1..=2 * knots_per_row {
    draw_lozenge(pen, length, F64(half_column) * border, half_column)
  }
}

fn draw_lozenge(pen: Pen, left: F64, top: F64, index: Int) {
  (x, y, radius) = (left + border / 2.0, top + border / 2.0, 0.16)
  color = if index % 2 == 0 { gold } else { "#d9694a" }
  fill_box(pen, border_red, left, top, border + 0.03, border + 0.03)
  fill_shape(pen, color, [(x - radius, y), (x, y - radius), (x + radius, y), (x, y + radius)])
}

// The thread leads to the knot that will go next.
fn draw_loose_thread(pen: Pen, carpet: Carpet, seconds: F64) {
  motif = carpet.next_knot() else return
  place = place_of(carpet.unravelled)
  (x, y) = (F64(place.row), F64(place.column) + 0.5)
  curl = List.filled_by(30, step => {
    along = F64(step) / 29.0
    (x - along * 4.5, y + along * (breadth / 2.0 - y + 0.6 * (along * 13.0 - seconds * 5.0).sin()))
  })

  glow(pen, dye_of(motif).thread, x, y, 1.0)
  stroke_line(pen, dye_of(motif).thread, 0.13, curl)
  pen.stroke_rect(x, y - 0.5, 1, 1)
}
