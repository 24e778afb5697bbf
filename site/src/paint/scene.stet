// One frame of the flight, from back to front.
import browser
import ../rules/attempt { Attempt }
import ./backdrop
import ./ground
import ./pen { Sheet, spans }
import ./rider
import ./shot { Hour, Shot }

// Whatever the window's shape, this many spans are in view.
const least_height = 680.0
const least_width = 760.0

// How far across the picture the rider sits.
const rider_place = 0.22

pub fn draw(sheet: Sheet, attempt: Attempt, hour: Hour, is_pulling: Bool, seconds: F64) {
  shot = aim(sheet, spans(attempt.flight.glider.x), hour, seconds)
  backdrop.draw(shot)
  ground.draw(shot, attempt.course.land)
  rider.draw(shot, attempt.flight, is_pulling)
}

fn aim(sheet: Sheet, rider_x: F64, hour: Hour, seconds: F64) -> Shot {
  scale = min(sheet.height / least_height, sheet.width / least_width)
  width = sheet.width / scale
  left = rider_x - width * rider_place
  sheet.pen.transform(scale, 0, 0, -scale, -left * scale, sheet.height)
  Shot { pen: sheet.pen, hour, left, right: left + width, top: sheet.height / scale, seconds }
}
