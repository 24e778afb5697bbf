// The whole course from the side, squeezed to fit, with the route that's been flown.
import browser
import ../rules/attempt { Attempt }
import ../rules/flight { Waypoint, ticks_per_knot }
import ../rules/ghost { Ghost }
import ../rules/glider { Glider, span }
import ../rules/landscape { Feature, Landscape, isle_tip, isle_top, post_gap }
import ./dyes { dye_of, ghost_blue, gold, ivory }
import ./pen { Sheet, fill_circle, fill_shape, stroke_line }

const sky = "#1c1436"
const rock = "#96604f"
const lawn = "#4a9e62"
const ceiling = 640 * span
const margin = 100 * span
const garden_shown = 600 * span

// `end` is the place in the landscape that's at the sheet's right edge.
data Chart { sheet: Sheet, end: Int }

fn Chart.point(self, x: Int, y: Int) -> (F64, F64) {
  across = F64(x + margin) / F64(@end + margin)
  (@sheet.width * across, @sheet.height * (1.0 - F64(y) / F64(ceiling)))
}

fn Chart.fill(self, color: Str, corners: [(Int, Int)]) {
  fill_shape(@sheet.pen, color, corners.map(((x, y)) => @point(x, y)))
}

fn Chart.fill_band(self, color: Str, from: Int, to: Int, height: Int) {
  @fill(color, [(from, 0), (from, height), (to, height), (to, 0)])
}

fn Chart.stroke(self, color: Str, width: F64, route: [Waypoint]) {
  stroke_line(@sheet.pen, color, width, route.map(point => @point(point.x, point.y)))
}

pub fn draw_progress(sheet: Sheet, attempt: Attempt, ghost: Ghost?) {
  chart = draw_course(sheet, attempt, ghost)
  if ghost is some(racing) { draw_ghost(chart, racing.flight.glider) }
  draw_rider(chart, attempt)
}

pub fn draw_report(sheet: Sheet, attempt: Attempt, ghost: Ghost?) {
  chart = draw_course(sheet, attempt, ghost)
  sheet.pen.set_line_dash([1, 5])
  chart.stroke(gold, 1.6, attempt.course.weavers_flight.route)
  sheet.pen.set_line_dash(List<F64>())
  if ghost is some(raced) {
    // This is its whole route, even if the player's flight ended first.
    chart.stroke(ghost_blue, 2.4, raced.landing.attempt.flight.route)
    draw_ghost(chart, raced.landing.attempt.flight.glider)
  }

  draw_route(chart, attempt.flight.route)
  for lantern in attempt.lanterns {
    (x, y) = chart.point(lantern.x, lantern.y)
    fill_circle(sheet.pen, gold, x, y, 4.0)
    if lantern.lit_at is none { fill_circle(sheet.pen, sky, x, y, 2.8) }
  }

  draw_rider(chart, attempt)
}

fn draw_course(sheet: Sheet, attempt: Attempt, ghost: Ghost?) -> Chart {
  land = attempt.course.land
  furthest = max(attempt.flight.glider.x, ghost?.landing.attempt.flight.glider.x else 0)
  chart = Chart { sheet, end: max(land.garden + garden_shown, furthest + margin) }
  chart.fill_band(sky, -margin, chart.end, ceiling)
  for feature in land.features { draw_feature(chart, feature) }
  draw_ground(chart, land)
  chart
}

// Bad weather has the color of the motif that answers it.
fn draw_feature(chart: Chart, feature: Feature) {
  (from, to) = (feature.from, feature.to)
  match feature.kind {
    :headwind => chart.fill_band("{dye_of(:arrow).field}58", from, to, ceiling)
    :squall => chart.fill_band("{dye_of(:ward).field}90", from, to, ceiling)
    :thermal => chart.fill_band("{gold}30", from, to, ceiling)
    :isle => chart.fill(rock, [(from, isle_top), (feature.middle(), isle_tip), (to, isle_top)])
    :cliff => {}
  }
}

fn draw_ground(chart: Chart, land: Landscape) {
  var outline: List<(Int, Int)> = [(land.garden, 0), (-margin, 0)]
  for x in -margin..=land.garden by post_gap { outline.push((x, land.ground_at(x))) }
  chart.fill(rock, outline)
  chart.fill_band(lawn, land.garden, chart.end, land.ground_at(land.garden))
  for lake in land.features.filter(feature => feature.kind == :headwind) {
    chart.fill_band("#3b93b4", lake.from, lake.to, land.ground_at(lake.from))
  }
}

fn draw_route(chart: Chart, route: [Waypoint]) {
  chart.stroke(ivory, 1.3, route)
  for tick, point in route {
    motif = point.knot else continue
    chart.stroke(dye_of(motif).thread, 4.5, route[tick..min(tick + ticks_per_knot + 1, route.size)])
  }
}

fn draw_ghost(chart: Chart, glider: Glider) {
  (x, y) = chart.point(glider.x, glider.y)
  fill_circle(chart.sheet.pen, ghost_blue, x, y, 3.5)
}

fn draw_rider(chart: Chart, attempt: Attempt) {
  (x, y) = chart.point(attempt.flight.glider.x, attempt.flight.glider.y)
  fill_circle(chart.sheet.pen, "#ffffff50", x, y, 7.0)
  fill_circle(chart.sheet.pen, "#ffffff", x, y, 3.5)
}
