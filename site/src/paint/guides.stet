// Aids to reading the sky.
import browser
import ../rules/flight { Flight }
import ../rules/glider { thin_air, ticks_per_second }
import ../rules/landscape { Feature, Landscape }
import ./dyes { ivory }
import ./pen { fill_circle, spans, stroke_line }
import ./shot { Shot }
import ./tiles

const forecast_ticks = 2 * ticks_per_second

// Dots along the way that the carpet would go if the thread were left alone.
pub fn draw_forecast(shot: Shot, flight: Flight, land: Landscape) {
  forecast = flight.forecast(land, forecast_ticks)
  for tick in 20..forecast.size by 8 {
    shot.pen.global_alpha = 1.0 - 0.7 * F64(tick) / F64(forecast_ticks)
    fill_circle(shot.pen, "#ffffff", spans(forecast[tick].x), spans(forecast[tick].y), 2.8)
  }

  shot.pen.global_alpha = 1
}

// The edge of the thin air shows as the carpet comes near it.
pub fn draw_thin_air(shot: Shot, flight: Flight) {
  level = spans(thin_air)
  shot.pen.global_alpha = (1.0 - (level - spans(flight.glider.y)) / 70.0).clamp(0.0, 0.8)
  stroke_line(shot.pen, "#ffffff80", 1.5, [(shot.left, level), (shot.right, level)])
  write(shot, "Thin air", shot.left + shot.width() / 2.0, level + 20.0)
  shot.pen.global_alpha = 1
}

// A feature's name, beside the motif that answers it.
pub fn draw_sign(shot: Shot, feature: Feature) {
  x = spans(feature.middle())
  write(shot, feature.kind.title, x, 26.0)
  motif = feature.kind.answer else return
  half_width = shot.pen.measure_text(feature.kind.title).width / 2.0
  right_way_up(shot, () => tiles.draw(shot.pen, motif, x - half_width - 48.0, -45.0, 36.0))
}

fn write(shot: Shot, text: Str, x: F64, y: F64) {
  pen = shot.pen
  pen.font = "italic 25px Palatino, Georgia, serif"
  pen.text_align = :center
  pen.text_baseline = :middle
  pen.fill_style = ivory
  right_way_up(shot, () => pen.fill_text(text, x, -y))
}

// A shot's y axis points up, which would turn text and pictures over.
fn right_way_up(shot: Shot, draw: fn()) {
  shot.pen.scale(1, -1)
  draw()
  shot.pen.scale(1, -1)
}
