// What flies out of each knot as it comes undone. It's all worked out from the route, so there's no
// state to keep, and it stands still when the flight does.
import browser
import ../rules/carpet { Motif }
import ../rules/flight { Flight }
import ./dyes { dye_of }
import ./pen { Pen, fill_circle, fill_shape, scatter, spans, stroke_line }

const lifetime_ticks = 80

pub fn draw(pen: Pen, flight: Flight) {
  for tick in max(flight.ticks() - lifetime_ticks, 0)..flight.ticks() {
    point = flight.route[tick]
    motif = point.knot else continue
    age = F64(flight.ticks() - tick) / F64(lifetime_ticks)
    pen.save()
    pen.global_alpha = min(2.5 * (1.0 - age), 1.0)
    pen.translate(spans(point.x) - 40.0, spans(point.y) + 8.0)
    draw_release(pen, motif, age, scatter(tick, 20))
    pen.restore()
  }
}

// Both `age` and `whim` run from 0 to 1.
fn draw_release(pen: Pen, motif: Motif, age: F64, whim: F64) {
  dye = dye_of(motif)
  match motif {
    :bird => {
      pen.translate(age * (260.0 * whim - 150.0), age * (170.0 + 220.0 * whim))
      draw_bird(pen, (age * 26.0 + whim * 6.0).sin())
    }
    :arrow => {
      pen.translate(age * 760.0, (whim - 0.4) * 150.0 * age.sqrt())
      stroke_line(pen, dye.figure, 2.4, [(-36.0, 0.0), (0.0, 0.0)])
      stroke_line(pen, dye.field, 3.0, [(-40.0, 5.0), (-33.0, 0.0), (-40.0, -5.0)])
      fill_shape(pen, dye.figure, [(-3.0, 5.5), (10.0, 0.0), (-3.0, -5.5)])
    }
    :ward => {
      pen.translate(age * 60.0, (whim - 0.5) * 220.0 * age.sqrt())
      pen.rotate(age * 4.0)
      pen.stroke_style = dye.figure
      pen.line_width = 2
      pen.stroke_rect(-5, -5, 10, 10)
    }
    :plain => fill_circle(pen, dye.thread, -age * 40.0 * whim, -age * age * 110.0, 3.5)
  }
}

fn draw_bird(pen: Pen, flap: F64) {
  dye = dye_of(:bird)
  fill_shape(pen, dye.figure, [
    (-14.0, 1.0), (-12.0, -5.0), (2.0, -3.0), (13.0, 4.0), (7.0, 6.0), (0.0, 2.0),
  ])
  fill_shape(pen, dye.thread, [(-5.0, 0.0), (-7.0, 17.0 * flap), (5.0, 1.0)])
}
