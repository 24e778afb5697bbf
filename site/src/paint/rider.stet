// The carpet in the air, its rider, and the thread that it leaves behind.
import browser
import ../rules/carpet { Carpet, knots_per_row, place_of }
import ../rules/flight { Flight }
import ../rules/ghost { Ghost }
import ./dyes { border_red, dye_of, gold, ivory }
import ./pen { Pen, fill_circle, fill_oval, fill_shape, glow, spans, stroke_line }
import ./shot { Shot }

const row_length = 3.2
const skin = "#b9794e"
const robe = "#fff3dc"

pub fn draw(shot: Shot, flight: Flight, x: F64, y: F64, is_pulling: Bool) {
  (pen, glider) = (shot.pen, flight.glider)
  flutter = if flight.ending is none { shot.seconds } else { 0.0 }
  pen.save()
  pen.translate(x, y)
  if glider.shelter > 0 { draw_shelter(pen, glider.shelter) }
  if flight.ending is none { pen.rotate(tilt(flight)) }
  draw_carpet(pen, flight.carpet, flutter)
  draw_person(pen, shot.seconds, is_pulling)
  pen.restore()
}

pub fn draw_ghost(shot: Shot, ghost: Ghost, x: F64, y: F64) {
  shot.pen.save()
  shot.pen.global_alpha = 0.4
  draw(shot, ghost.flight, x, y, ghost.flight.ending is none and ghost.is_pulling())
  shot.pen.restore()
}

fn tilt(flight: Flight) -> F64 { (spans(flight.glider.climb) * 0.09).clamp(-0.3, 0.3) }

// The bubble fades as its last second runs out.
fn draw_shelter(pen: Pen, ticks_left: Int) {
  color = dye_of(:ward).thread
  opacity = pen.global_alpha
  pen.global_alpha = opacity * min(0.2 + F64(ticks_left) / 60.0, 1.0)
  glow(pen, color, -18.0, 24.0, 120.0)
  fill_oval(pen, "{color}38", -18.0, 24.0, 82.0, 62.0)
  pen.stroke_style = dye_of(:ward).figure
  pen.line_width = 2.5
  pen.stroke()
  pen.global_alpha = opacity
}

// Where a corner of a knot is, relative to the rider. The carpet is seen from a little above, and
// ripples more toward its loose end.
fn corner(carpet: Carpet, row: Int, column: Int, seconds: F64) -> (F64, F64) {
  behind = F64(carpet.knots.size / knots_per_row - row) * row_length
  across = F64(knots_per_row - column)
  ripple = (behind / 17.0 - seconds * 7.0).sin() * min(behind / 18.0, 5.0)
  (18.0 - behind + across * 2.6, across * 3.6 + ripple)
}

fn draw_carpet(pen: Pen, carpet: Carpet, seconds: F64) {
  if carpet.area() == 0 { return }
  for knot in carpet.unravelled..carpet.knots.size {
    place = place_of(knot)
    color = dye_of(carpet.knots[knot]).field
    corners = [(0, 0), (1, 0), (1, 1), (0, 1)].map(
      ((along, across)) => corner(carpet, place.row + along, place.column + across, seconds)
    )
    fill_shape(pen, color, corners)

    // Without an outline, the sky would show through the seams.
    stroke_line(pen, color, 1.0, corners)
  }

  draw_edging(pen, carpet, seconds)
}

fn draw_edging(pen: Pen, carpet: Carpet, seconds: F64) {
  (first, rows) = (carpet.unravelled / knots_per_row, carpet.knots.size / knots_per_row)
  for side in [0, knots_per_row] {
    edge = List.filled_by(rows - first + 1, row => corner(carpet, first + row, side, seconds))
    stroke_line(pen, border_red, 4.0, edge)
    stroke_line(pen, gold, 1.3, edge)
  }

  for column in 0..=knots_per_row {
    (x, y) = corner(carpet, rows, column, seconds)
    stroke_line(pen, ivory, 1.4, [(x, y), (x + 7.0, y + (seconds * 9.0 + F64(column)).sin())])
  }
}

fn draw_person(pen: Pen, seconds: F64, is_pulling: Bool) {
  scarf = List.filled_by(9, step => {
    along = F64(step)
    (3.0 - along * 4.5, 39.0 + along * (0.7 + 0.55 * (along * 0.9 - seconds * 11.0).sin()))
  })

  stroke_line(pen, "#e8452f", 4.5, scarf)
  fill_oval(pen, "#232a5c", 7.0, 13.0, 16.0, 6.0)
  fill_shape(pen, robe, [(-5.0, 15.0), (13.0, 15.0), (12.0, 37.0), (0.0, 38.0)])
  stroke_line(pen, "#e8452f", 3.5, [(-3.5, 18.0), (12.0, 18.0)])
  fill_circle(pen, skin, 7.5, 45.0, 7.0)
  fill_circle(pen, "#231a2e", 11.0, 45.0, 1.1)
  fill_oval(pen, gold, 6.0, 52.0, 9.0, 5.5)
  fill_circle(pen, "#14858c", 12.0, 53.0, 2.2)

  (x, y) = if is_pulling { (-14.0 + 6.0 * (seconds * 20.0).sin(), 22.0) } else { (23.0, 21.0) }
  stroke_line(pen, "#e9d5b0", 5.0, [(6.0, 34.0), ((6.0 + x) / 2.0, 25.0), (x, y)])
  fill_circle(pen, skin, x, y, 2.8)
}
