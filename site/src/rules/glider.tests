const start = Glider { x: 0, y: 300 * span }

fn after(take glider: Glider, ticks: Int, area: Size = 200, wind: Wind = Wind {}) -> Glider {
  for _ in 0..ticks { glider = glider.drifted(wind, area) }
  glider
}

expect sink_rate(0) == 2720 and sink_rate(48) == 720 and sink_rate(288) == 320

test "a scrap sinks about twice as far as a whole carpet" {
  expect (start.y - after(start, 300, area: 250).y) / span == 91
  expect (start.y - after(start, 300, area: 50).y) / span == 193
}

test "a bird gains only height, an arrow only distance, and plain wool nothing" {
  gliding = after(start, 120)
  lifted = after(start.given(:bird), 120)
  hurried = after(start.given(:arrow), 120)
  expect lifted.y > gliding.y + 10 * span and lifted.x == gliding.x
  expect hurried.x > gliding.x + 10 * span and hurried.y == gliding.y
  expect after(start.given(:plain), 120) == gliding
}

test "a ward keeps out a downdraft for eleven ticks, and no longer" {
  downdraft = Wind { upward: -3000 }
  expect after(start.given(:ward), 11, wind: downdraft) == after(start, 11)
  expect after(start.given(:ward), 12, wind: downdraft).y < after(start, 12).y
}

test "no number of birds climbs far into the thin air" {
  var glider = start
  for _ in 0..300 {
    glider = after(glider.given(:bird), 4)
    expect glider.y < 630 * span
  }
}

test "in still air, any carpet settles on the glide for its area, whatever it's been through" (
  area: u8,
  climb: i16,
  speed: i16,
) {
  // It starts low enough that no climb takes it into the thin air.
  settled = after(Glider { x: 0, y: -2000 * span, speed, climb }, 600, area: area)
  expect (settled.speed, settled.climb) == (cruising_speed, -sink_rate(area))
}
