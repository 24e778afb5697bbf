// The ground, drawn through the same posts that a flight is tested against.
import browser
import ../rules/landscape { Landscape, post_gap }
import ./pen { fade, spans, stroke_line, trace_path, whole }
import ./shot { Shot }

pub fn draw(shot: Shot, land: Landscape) {
  pen = shot.pen
  surface = skyline(land, shot.left, shot.right)
  trace_path(pen, surface + [(shot.right + 20.0, 0.0), (shot.left - 20.0, 0.0)])
  pen.fill_style = fade(pen, -20.0, 200.0, [shot.hour.shade, shot.hour.rock])
  pen.fill()
  pen.save()
  pen.clip()
  draw_strata(shot, surface)
  pen.restore()
  stroke_line(pen, shot.hour.rim, 3.0, surface)
}

pub fn skyline(land: Landscape, left: F64, right: F64) -> List<(F64, F64)> {
  var points = List<(F64, F64)>()
  for post in whole(left / spans(post_gap))..=whole(right / spans(post_gap)) + 1 {
    x = post * post_gap
    points.push((spans(x), spans(land.ground_at(x))))
  }

  points
}

fn draw_strata(shot: Shot, surface: [(F64, F64)]) {
  for layer in 0..11 {
    level = 22.0 + 38.0 * F64(layer)
    seam = surface.map(((x, _)) => (x, level + 8.0 * (x / 110.0 + F64(layer) * 2.0).sin()))
    stroke_line(shot.pen, "{shot.hour.shade}2c", 5.0 + F64(layer % 3) * 7.0, seam)
  }
}
