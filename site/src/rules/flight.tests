import ./landscape { Kind }
import ./samples { feature, flats }

const hands_off = List.filled(3000, false)

test "holding the button undoes a knot every fourth tick" {
  flight = replay(flats(9000), [:bird, :ward, :arrow], List.filled(6, true))
  expect flight.route.map(point => point.knot?.name else "-")
    == ["bird", "-", "-", "-", "ward", "-"]
  expect flight.glider.shelter == 9
}

test "however the button is pressed, the route spends the knots in order" (
  knots: List<Motif>,
  pulls: List<Bool>,
) {
  flight = replay(flats(9000), knots, pulls)
  expect flight.route.filter_map(point => point.knot) == knots[..knots.size - flight.carpet.area()]
  expect flight.spent.size <= pulls.size.ceil_div(4)
}

test "a whole carpet glides to a garden that a scrap falls short of" {
  expect replay(flats(1200), List.filled(250, Motif.plain), hands_off).ending == Ending.landed
  expect replay(flats(1200), List.filled(50, Motif.plain), hands_off).ending == Ending.fell_short
}

test "wards get through a squall only if they're saved for it" {
  land = flats(1000, features: [feature(:squall, 500, 800)])
  knots = List.filled(15, Motif.ward) + List.filled(200, Motif.plain)
  pull = List.filled(60, true)
  expect replay(land, knots, List.filled(195, false) + pull + hands_off).ending == Ending.landed
  expect replay(land, knots, pull + hands_off).ending == Ending.fell_short
}

test "pulling after the flight has ended changes nothing" {
  ended = replay(flats(9000), [:bird], hands_off)
  expect replay(flats(9000), [:bird], hands_off + [true, true]) == ended
}

test "the forecast is what happens if the thread is left alone" (
  knots: List<Motif>,
  pulls: List<Bool>,
) {
  land = flats(9000, features: [feature(:squall, 100, 400)])
  now = replay(land, knots, pulls)
  later = replay(land, knots, pulls + List.filled(120, false))
  expect now.route + now.forecast(land, 120) == later.route
}

test "an isle stops a carpet that climbs into it, and not one that stays under it" {
  land = flats(1200, features: [feature(:isle, 200, 500)])
  knots = List.filled(10, Motif.bird) + List.filled(240, Motif.plain)
  climb = List.filled(40, true) + hands_off
  expect replay(land, knots, climb).ending == Ending.hit_isle
  expect replay(land, knots, hands_off).ending == Ending.landed
  expect replay(flats(1200), knots, climb).ending == Ending.landed
}

test "a glide ends by what it comes down on" {
  knots = List.filled(50, Motif.plain)
  (kind, ending) = each(
    (Kind.cliff, Ending.hit_cliff),
    (Kind.headwind, Ending.splashed),
    (Kind.squall, Ending.fell_short),
    (Kind.isle, Ending.fell_short),
  )
  land = flats(9000, features: [feature(kind, 700, 2000)])
  expect replay(land, knots, hands_off).ending == ending
}

test "a pull between two knots undoes nothing, however long the glide before it" {
  taps = [true, false, true, true, false, true, false, false, true]
  flight = replay(flats(9000), List.filled(9, Motif.plain), List.filled(60, false) + taps)
  expect flight.route[60..].map(point => if point.knot is none { "-" } else { "x" }).join("")
    == "x----x---"
}

test "the forecast stops where the flight would, and is empty once it has" {
  land = flats(1200, features: [feature(:isle, 200, 500)])
  knots = List.filled(10, Motif.bird) + List.filled(240, Motif.plain)
  now = replay(land, knots, List.filled(40, true))
  ended = replay(land, knots, List.filled(40, true) + hands_off)
  expect ended.ending == Ending.hit_isle and now.route + now.forecast(land, 900) == ended.route
  expect ended.forecast(land, 900).is_empty()
}

test "a headwind holds back a glide, warm air lifts it, and a squall beats it down" {
  (knots, glide) = (List.filled(250, Motif.plain), List.filled(60, false))
  [calm, headwind, thermal, squall] = [Kind.cliff, :headwind, :thermal, :squall].map(
    kind => replay(flats(9000, features: [feature(kind, 0, 900)]), knots, glide).glider
  ) else panic("there are four")
  expect calm.x == 150 * span and headwind.x < calm.x - 50 * span
  expect thermal.x == calm.x and thermal.y > launch.y + 20 * span
  expect squall.y < calm.y - 100 * span
}

test "rows that are burned after a headwind cost height" {
  land = flats(9000, features: [feature(:headwind, 0, 50)])
  (knots, settle) = (List.filled(240, Motif.plain), List.filled(130, false))
  burn = List.filled(each(1, 8) * 20, true)
  kept = replay(land, knots, settle + List.filled(burn.size + 60, false))
  burned = replay(land, knots, settle + burn + List.filled(60, false))
  expect burned.glider.y < kept.glider.y
}
