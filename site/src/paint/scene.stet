// One frame of the flight, from back to front.
import browser
import ../rules/attempt { Attempt }
import ../rules/flight { Flight }
import ../rules/ghost { Ghost }
import ../rules/landscape { Feature, Landscape }
import ./backdrop
import ./ground
import ./guides
import ./landmarks
import ./magic
import ./pen { Sheet, spans }
import ./rider
import ./shot { Hour, Shot }
import ./trail
import ./weather

// Whatever the window's shape, this many spans are in view.
const least_height = 680.0
const least_width = 760.0

// How far across the picture the rider sits.
const rider_place = 0.22

pub fn draw(
  sheet: Sheet,
  attempt: Attempt,
  ghost: Ghost?,
  hour: Hour,
  is_pulling: Bool,
  seconds: F64,
  lag: F64,
) {
  (x, y) = position(attempt.flight, lag)
  shot = aim(sheet, x, hour, seconds)
  backdrop.draw(shot)
  draw_landscape(shot, attempt.course.land)
  for lantern in attempt.lanterns { trail.draw_lantern(shot, lantern, attempt.flight.ticks()) }
  guides.draw_thin_air(shot, attempt.flight)
  guides.draw_forecast(shot, attempt.flight, attempt.course.land)
  if ghost is some(racing) {
    (ghost_x, ghost_y) = position(racing.flight, lag)
    rider.draw_ghost(shot, racing, ghost_x, ghost_y)
  }

  trail.draw_thread(shot.pen, attempt.flight.route)
  magic.draw(shot.pen, attempt.flight)
  rider.draw(shot, attempt.flight, x, y, is_pulling)
}

// Where a carpet was `lag` ticks ago. One that's down lies still, though the other may fly on.
fn position(flight: Flight, lag: F64) -> (F64, F64) {
  glider = flight.glider
  ago = if flight.ending is none { lag } else { 0.0 }
  (spans(glider.x) - ago * spans(glider.speed), spans(glider.y) - ago * spans(glider.climb))
}

fn draw_landscape(shot: Shot, land: Landscape) {
  in_view = land.features.filter(feature => shot.shows(spans(feature.from), spans(feature.to)))
  (garden, garden_level) = (spans(land.garden), spans(land.ground_at(land.garden)))
  if shot.shows(0.0, 0.0) { landmarks.draw_workshop(shot) }
  landmarks.draw_palaces(shot, garden, garden_level)
  landmarks.draw_palms(shot, land)
  for feature in in_view { draw_feature(shot, feature) }
  ground.draw(shot, land)
  landmarks.draw_lawn(shot, garden, garden_level)
  for lake in in_view.filter(feature => feature.kind == :headwind) {
    landmarks.draw_lake(shot, spans(lake.from), spans(lake.to), spans(land.ground_at(lake.from)))
  }

  for feature in in_view { guides.draw_sign(shot, feature) }
}

fn draw_feature(shot: Shot, feature: Feature) {
  (from, to) = (spans(feature.from), spans(feature.to))
  match feature.kind {
    :squall => weather.draw_squall(shot, from, to)
    :headwind => weather.draw_headwind(shot, from, to)
    :thermal => weather.draw_thermal(shot, from, to)
    :isle => landmarks.draw_isle(shot, from, to)
    :cliff => {}  // It's part of the ground.
  }
}

fn aim(sheet: Sheet, rider_x: F64, hour: Hour, seconds: F64) -> Shot {
  scale = min(sheet.height / least_height, sheet.width / least_width)
  width = sheet.width / scale
  left = rider_x - width * rider_place
  sheet.pen.transform(scale, 0, 0, -scale, -left * scale, sheet.height)
  Shot { pen: sheet.pen, hour, left, right: left + width, top: sheet.height / scale, seconds }
}
