// The thread that's been pulled, which hangs where it was spent, and the lanterns along the way.
import browser
import math { tau }
import ../rules/attempt { Lantern }
import ../rules/flight { Waypoint, ticks_per_knot }
import ./dyes { border_red, dye_of, gold }
import ./pen { Pen, fill_box, fill_circle, fill_oval, fill_shape, glow, spans, stroke_line }
import ./shot { Shot }

// Each knot colors the stretch of the route that was flown while it came undone.
pub fn draw_thread(pen: Pen, route: [Waypoint]) {
  for tick, waypoint in route {
    motif = waypoint.knot else continue
    stretch = route[tick..min(tick + ticks_per_knot + 1, route.size)]
    points =
      stretch.map(point => (spans(point.x), spans(point.y) + 3.0 * (spans(point.x) / 4.0).sin()))
    stroke_line(pen, dye_of(motif).thread, 2.8, points)
  }
}

pub fn draw_lantern(shot: Shot, lantern: Lantern, tick: Int) {
  (pen, x) = (shot.pen, spans(lantern.x))
  y = spans(lantern.y) + 14.0 + 4.0 * (shot.seconds * 1.6 + x).sin()
  if lantern.lit_at is some(lit_at) {
    glow(pen, "#ffd166", x, y, 70.0)
    draw_sparks(pen, x, y, F64(tick - lit_at) / 30.0)
  }

  fill_oval(
    pen,
    if lantern.lit_at is none { "{border_red}d0" } else { "#fff0a8" },
    x,
    y,
    12.0,
    15.0,
  )
  pen.stroke_style = gold
  pen.line_width = 2.2
  pen.stroke()
  stroke_line(pen, gold, 1.6, [(x, y + 14.0), (x, y - 27.0)])
  fill_shape(pen, gold, [(x - 9.0, y + 12.0), (x, y + 24.0), (x + 9.0, y + 12.0)])
  fill_box(pen, gold, x - 6.0, y - 18.0, 12.0, 5.0)
}

fn draw_sparks(pen: Pen, x: F64, y: F64, age: F64) {
  if age >= 1.0 { return }
  for spark in 0..10 {
    (angle, reach) = (F64(spark) * tau / 10.0, 18.0 + 50.0 * age.sqrt())
    fill_circle(pen, "#fff6dd", x + reach * angle.cos(), y + reach * angle.sin(), 4.0 * (1.0 - age))
  }
}
