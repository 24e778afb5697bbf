import ./course { weave }
import ./samples {
  attempted, by_turns, drumming, flight_a, flight_b, flight_c, flight_d, flight_e, landed,
}
import ./skies { SkyNumber }

fn flown_again(landing: Landing, sky: SkyNumber) -> Landing? {
  landing_from(landing.code(), Frozen.of(weave(sky)))
}

fn comes_back_the_same(landing: Landing) -> Bool {
  again = flown_again(landing, landing.attempt.course.sky) else return false
  again.attempt.flight == landing.attempt.flight and again.score() == landing.score()
}

test "landings rank by seals, then by carpet, then by time" {
  scores =
    [flight_c, flight_a, flight_b, flight_d, flight_e].map(turns => landed(by_turns(turns)).score())
  expect scores.map(score => (score.seals, score.area, score.ticks))
    == [(3, 81, 1323), (3, 81, 1329), (2, 93, 1253), (2, 72, 1348), (2, 69, 1329)]
  for place, score in scores {
    for other_place, other in scores { expect score.beats(other) == (place < other_place) }
  }
}

test "a crash isn't a landing" { expect landing_of(attempted(1, [])) is none }

test "a landing's code flies the very same flight, in any sky" (sky: SkyNumber, slips: List<u16>) {
  var pulls = weave(sky).pulls
  for slip in slips { pulls[slip % pulls.size] = not pulls[slip % pulls.size] }
  if landing_of(attempted(sky, pulls)) is some(landing) { expect comes_back_the_same(landing) }
}

test "a flight of single taps spends each knot in the same tick when it's flown again" {
  landing = landed(drumming())
  expect landing.score().area == 80 and comes_back_the_same(landing)
  expect landing.attempt.flight.route[..832].map(point => point.knot is not none) == drumming()
}

test "a code gives no landing in a sky where its pulls crash" {
  expect flown_again(landed(by_turns(flight_d)), 2) is none
}

test "a code that's made up earns only what its pulls do" (knot_ticks: List<u16>) {
  pulls = List.filled_by(3000, tick => knot_ticks.any(knot => knot == tick))
  given = landing_from(recording.encode(knot_ticks), Frozen.of(weave(1)))
  expect given?.score() == landing_of(attempted(1, pulls))?.score()
}

test "ticks that are repeated, out of order, too close or too late add no knots" {
  honest = landed(by_turns(flight_a))
  knot_ticks = recording.decode(honest.code()) else panic("it's a code")
  padded = [u16(65_535), 181] + knot_ticks.reversed() + knot_ticks
  expect landing_from(recording.encode(padded), honest.attempt.course)?.score() == honest.score()
}
