// The sky and the far hills, none of which a carpet can touch.
import browser
import ./pen { fade, fill_box, fill_circle, glow, scatter, trace_path, whole }
import ./shot { Shot }

pub fn draw(shot: Shot) {
  (pen, hour) = (shot.pen, shot.hour)
  pen.fill_style = fade(pen, 120.0, shot.top, [hour.horizon, hour.sky, hour.zenith])
  pen.fill_rect(shot.left, 0, shot.width(), shot.top)
  if hour.is_dark { draw_stars(shot) }
  draw_sun_or_moon(shot)
  draw_clouds(shot)
  for range in 0..3 { draw_hills(shot, F64(range)) }
}

fn draw_stars(shot: Shot) {
  for star in 0..110 {
    x = shot.left + scatter(star, 1) * shot.width()
    y = shot.top * (0.4 + 0.6 * scatter(star, 2))
    size = 1.2 + 1.8 * scatter(star, 3)
    shot.pen.global_alpha = 0.6 + 0.4 * (shot.seconds * 1.5 + F64(star)).sin()
    fill_box(shot.pen, "#fff6dd", x, y, size, size)
  }

  shot.pen.global_alpha = 1
}

fn draw_sun_or_moon(shot: Shot) {
  x = shot.left + shot.width() * 0.76
  y = if shot.hour is :dawn | :sunset { 320.0 } else { shot.top * 0.74 }
  glow(shot.pen, shot.hour.rim, x, y, if shot.hour.is_dark { 150.0 } else { 300.0 })
  fill_circle(shot.pen, "#fff6dd", x, y, 42.0)
  if not shot.hour.is_dark { return }
  for (dx, dy, radius) in [(-14.0, 12.0, 9.0), (12.0, -8.0, 12.0), (-12.0, -20.0, 5.0)] {
    fill_circle(shot.pen, "#e6dfcf", x + dx, y + dy, radius)
  }
}

fn draw_clouds(shot: Shot) {
  (pen, gap) = (shot.pen, 430.0)
  scrolled = shot.left * 0.15 + shot.seconds * 4.0
  pen.fill_style = if shot.hour.is_dark { "#ffffff10" } else { "#fff6e638" }
  for cloud in whole(scrolled / gap) - 2..=whole((scrolled + shot.width()) / gap) {
    x = shot.left - scrolled + (F64(cloud) + 0.2 + 0.5 * scatter(cloud, 4)) * gap
    y = 340.0 + scatter(cloud, 5) * (shot.top - 410.0)
    length = 130.0 + 130.0 * scatter(cloud, 6)
    pen.begin_path()
    pen.round_rect(x, y, length, 16, 8)
    pen.round_rect(x + length * 0.2, y + 12.0, length * 0.5, 18, 9)
    pen.round_rect(x - length * 0.2, y - 10.0, length * 0.6, 12, 6)
    pen.fill()
  }
}

// A nearer range is lower and darker, and slides past faster.
fn draw_hills(shot: Shot, nearness: F64) {
  scrolled = shot.left * (0.08 + 0.14 * nearness) + 900.0 * nearness
  var outline: List<(F64, F64)> = [(shot.right, 0.0), (shot.left, 0.0)]
  for step in whole(scrolled / 16.0)..=whole((scrolled + shot.width()) / 16.0) + 1 {
    along = F64(step) * 16.0
    peaks =
      1.0 - (along / 310.0).sin().abs() + 0.3 * (along / 127.0).sin() + 0.07 * (along / 37.0).sin()
    outline.push(
      (shot.left + along - scrolled, 215.0 - 42.0 * nearness + peaks * (95.0 - 24.0 * nearness))
    )
  }

  trace_path(shot.pen, outline)
  shot.pen.fill_style = "{shot.hour.hills}52"
  shot.pen.fill()
}
