// What stands on the ground, lies in it or hangs over it.
import browser
import ../rules/flight { launch }
import ../rules/glider { span }
import ../rules/landscape { Landscape, isle_tip, isle_top }
import ./dyes { gold }
import ./pen {
  fade, fill_box, fill_circle, fill_oval, fill_shape, scatter, spans, stroke_line, whole,
}
import ./shot { Shot }

const leaf = "#23604f"
const lawn = "#4a9e62"

pub fn draw_lake(shot: Shot, from: F64, to: F64, level: F64) {
  pen = shot.pen
  pen.begin_path()
  pen.move_to(from - 6.0, level + 2.0)
  pen.bezier_curve_to(from + 50.0, -4, to - 50.0, -4, to + 6.0, level + 2.0)
  pen.fill_style = fade(pen, 10.0, level, ["#164a78", "#58c4d0"])
  pen.fill()
  for wave in 0..14 {
    x = from
      + 70.0
      + scatter(wave, 12) * (to - from - 170.0)
      + 8.0 * (shot.seconds * 2.0 + F64(wave)).sin()
    y = level - 3.0 - scatter(wave, 13) * 20.0
    stroke_line(pen, "#ffffff70", 1.5, [(x, y), (x + 26.0, y)])
  }
}

pub fn draw_isle(shot: Shot, from: F64, to: F64) {
  (pen, middle, tip, top) = (shot.pen, (from + to) / 2.0, spans(isle_tip), spans(isle_top))
  draw_palm(shot, middle + 80.0, top, 44.0)
  draw_tower(shot, middle - 20.0, top, 40.0, 30.0)
  fill_shape(pen, shot.hour.rock, [(from, top), (middle, tip), (to, top)])
  for facet in 1..=4 {
    x = from + (to - from) * F64(facet) / 5.0
    kink = ((x + middle) / 2.0 + 36.0 * (scatter(facet, 14) - 0.5), (tip + top) / 2.0)
    fill_shape(pen, "{shot.hour.shade}48", [(x, top), kink, (middle, tip), (to, top)])
  }

  for vine in 0..16 {
    x = from + 20.0 + scatter(vine, 15) * (to - from - 40.0)
    sway = 2.0 * (shot.seconds * 2.0 + F64(vine)).sin()
    stroke_line(pen, leaf, 4.0, [(x, top - 4.0), (x + sway, top - 12.0 - 36.0 * scatter(vine, 16))])
  }

  stroke_line(pen, lawn, 9.0, [(from + 4.0, top - 3.0), (to - 4.0, top - 3.0)])
}

pub fn draw_palms(shot: Shot, land: Landscape) {
  gap = 70
  for spot in whole(shot.left) / gap - 1..=whole(shot.right) / gap + 1 {
    if spot * gap * span >= land.garden { return }
    height = spans(land.ground_at(spot * gap * span))
    if scatter(spot, 17) < 0.22 and 70.0 < height < 125.0 {
      draw_palm(shot, F64(spot * gap), height - 3.0, 30.0 + 22.0 * scatter(spot, 18))
    }
  }
}

fn draw_palm(shot: Shot, x: F64, y: F64, height: F64) {
  (crown_x, crown_y) = (x + 5.0 + (shot.seconds + x).sin(), y + height)
  stroke_line(shot.pen, shot.hour.shade, 3.5, [
    (x, y),
    (x + 1.0, y + height / 2.0),
    (crown_x, crown_y),
  ])
  for (dx, dy) in [(-21.0, -9.0), (-18.0, 4.0), (-5.0, 11.0), (17.0, 6.0), (21.0, -8.0)] {
    bend = (crown_x + dx * 0.55, crown_y + dy * 0.5 + 6.0)
    stroke_line(shot.pen, leaf, 3.6, [(crown_x, crown_y), bend, (crown_x + dx, crown_y + dy)])
  }
}

// The carpet starts just above this building's terrace.
pub fn draw_workshop(shot: Shot) {
  terrace = spans(launch.y) - 24.0
  draw_tower(shot, -236.0, 90.0, 76.0, terrace - 10.0)
  fill_box(shot.pen, wall_color(shot), -200.0, 80.0, 220.0, terrace - 80.0)
  fill_box(shot.pen, "#14858c", -200.0, terrace - 9.0, 228.0, 9.0)
  for arch in 0..4 {
    draw_arch(shot, -168.0 + 52.0 * F64(arch), 80.0, 32.0, 88.0)
    draw_arch(shot, -168.0 + 52.0 * F64(arch), 192.0, 18.0, 36.0)
  }
}

// The garden has no far edge, so its palaces repeat.
pub fn draw_palaces(shot: Shot, from: F64, level: F64) {
  gap = 760.0
  for palace in max(whole((shot.left - from) / gap), 0)..=whole((shot.right - from) / gap) {
    x = from + (F64(palace) + 0.5) * gap
    for side in [-1.0, 1.0] {
      draw_tower(shot, x + side * 170.0, level, 24.0, 190.0)
      draw_tower(shot, x + side * 104.0, level, 84.0, 84.0)
      for tree in 0..3 {
        fill_oval(shot.pen, leaf, x + side * (226.0 + 56.0 * F64(tree)), level + 34.0, 11.0, 42.0)
      }
    }

    draw_tower(shot, x, level, 130.0, 130.0)
  }
}

pub fn draw_lawn(shot: Shot, from: F64, level: F64) {
  if from > shot.right { return }
  fill_box(shot.pen, leaf, from, level - 26.0, shot.right - from, 28.0)
  fill_box(shot.pen, lawn, from, level - 16.0, shot.right - from, 18.0)
  for flower in whole(max(from, shot.left) / 14.0) + 1..whole(shot.right / 14.0) {
    color = ["#ff8fa3", "#fff6dd", gold][flower % 3]
    fill_circle(shot.pen, color, F64(flower) * 14.0, level - 14.0 * scatter(flower, 19), 2.4)
  }
}

fn wall_color(shot: Shot) -> Text {
  if shot.hour.is_dark { "#b3a3c4" } else { "#f7e3c4" }
}

// A building with an onion dome, centered on x.
fn draw_tower(shot: Shot, x: F64, base: F64, width: F64, height: F64) {
  (pen, roof, bulge) = (shot.pen, base + height, width * 0.4)
  peak = roof + width * 0.85
  stroke_line(pen, gold, 2.5, [(x, peak - 4.0), (x, peak + 12.0)])
  pen.begin_path()
  pen.move_to(x - bulge, roof)
  pen.bezier_curve_to(
    x - bulge * 1.7,
    roof + bulge * 1.3,
    x - bulge * 0.2,
    peak - bulge * 0.6,
    x,
    peak,
  )
  pen.bezier_curve_to(
    x + bulge * 0.2,
    peak - bulge * 0.6,
    x + bulge * 1.7,
    roof + bulge * 1.3,
    x + bulge,
    roof,
  )
  pen.fill_style = fade(pen, roof, peak, ["#0f6f7a", "#4fd0c8"])
  pen.fill()
  fill_box(pen, wall_color(shot), x - width / 2.0, base, width, height)
  fill_box(pen, "{shot.hour.shade}28", x - width / 2.0, base, width * 0.16, height)
  fill_box(pen, gold, x - width / 2.0 - 3.0, roof - 4.0, width + 6.0, 5.0)
  draw_arch(shot, x, base, width * 0.4, height * 0.72)
}

fn draw_arch(shot: Shot, x: F64, base: F64, width: F64, height: F64) {
  (pen, half, top) = (shot.pen, width / 2.0, base + height)
  pen.begin_path()
  pen.move_to(x - half, base)
  pen.line_to(x - half, top - width)
  pen.quadratic_curve_to(x - half, top - half * 0.7, x, top)
  pen.quadratic_curve_to(x + half, top - half * 0.7, x + half, top - width)
  pen.line_to(x + half, base)
  pen.fill_style = if shot.hour.is_dark { "#ffd98a" } else { shot.hour.shade }
  pen.fill()
}
