// The winds. Each is drawn over exactly the stretch where it blows.
import browser
import ./pen { fade, fill_circle, fill_oval, scatter, stroke_line }
import ./shot { Shot }

const cloud_base = 590.0

pub fn draw_squall(shot: Shot, from: F64, to: F64) {
  pen = shot.pen
  pen.fill_style = fade(pen, 60.0, cloud_base, ["#33286050", "#251c4cc0"])
  pen.fill_rect(from, 0, to - from, cloud_base)
  for drop in 0..90 {
    x = from + 8.0 + scatter(drop, 7) * (to - from - 10.0)
    y = (scatter(drop, 8) * cloud_base - shot.seconds * 620.0).floor_mod(cloud_base)
    stroke_line(pen, "#d9ccff80", 1.6, [(x, y), (x - 5.0, y - 26.0)])
  }

  for layer, color in ["#54468c", "#3b2f6c", "#291f50"] {
    for puff in 0..=8 {
      x = from + 10.0 + F64(puff) * (to - from - 20.0) / 8.0
      swell = 12.0 * scatter(puff, layer) + 3.0 * (shot.seconds + F64(puff)).sin()
      dome = F64(2 - layer) * (30.0 - 5.0 * F64((puff - 4).abs()))
      fill_oval(pen, color, x, cloud_base + dome, 46.0 + swell, 24.0 + swell)
    }
  }
}

pub fn draw_headwind(shot: Shot, from: F64, to: F64) {
  length = 90.0
  for gust in 0..26 {
    progress = (scatter(gust, 9) + shot.seconds * 0.7).floor_mod(1.0)
    x = to - length - progress * (to - from - length)
    y = 84.0 + F64(gust) * 20.0
    streak = List.filled_by(7, step => {
      along = x + F64(step) * length / 6.0
      (along, y + 5.0 * (along / 36.0 + F64(gust)).sin())
    })

    (_, nose) = streak[0]
    shot.pen.global_alpha = min(6.0 * progress * (1.0 - progress), 0.7)
    stroke_line(shot.pen, "#ffffff", 2.2, streak)
    stroke_line(shot.pen, "#ffffff", 2.2, [(x + 8.0, nose + 6.0), (x, nose), (x + 8.0, nose - 6.0)])
  }

  shot.pen.global_alpha = 1
}

pub fn draw_thermal(shot: Shot, from: F64, to: F64) {
  pen = shot.pen
  pen.fill_style = fade(pen, 80.0, 620.0, ["#ffc94d78", "#ffc94d00"])
  pen.fill_rect(from, 0, to - from, 620)
  for mote in 0..30 {
    progress = (scatter(mote, 10) + shot.seconds * 0.2).floor_mod(1.0)
    (x, y) = (from + 8.0 + scatter(mote, 11) * (to - from - 16.0), 90.0 + progress * 500.0)
    wisp = List.filled_by(6, step => {
      height = y - F64(step) * 9.0
      (x + 5.0 * (height / 14.0).sin(), height)
    })

    pen.global_alpha = 1.0 - progress
    stroke_line(pen, "#fff0b8a0", 2.0, wisp)
    fill_circle(pen, "#fff6dd", wisp[0].0, y, 2.8)
  }

  pen.global_alpha = 1
}
