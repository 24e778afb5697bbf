import ./course { weave }
import ./samples { attempted, by_turns }
import ./skies { SkyNumber }

test "flying as the weaver did earns all three seals" (number: SkyNumber) {
  attempt = attempted(number, weave(number).pulls)
  expect attempt.seal_count() == 3 and attempt.percent_flown() == 100
}

test "one knot more than the weaver spent loses the seal for thrift" {
  var pulls = weave(1).pulls
  pulls[pulls.size - 10] = true
  attempt = attempted(1, pulls)
  expect Seal.all.map(seal => attempt.has_earned(seal)) == [true, true, false]
}

test "a landing that flew high over a lantern loses the seal for lanterns" {
  // This spends the first cliff's four rows of birds at the start.
  attempt = attempted(1, List.filled(80, true) + List.filled(420, false) + weave(1).pulls[500..])
  expect attempt.lanterns_lit() < 8
  expect Seal.all.map(seal => attempt.has_earned(seal)) == [true, false, true]
}

test "a crash earns nothing, though the carpet is whole" {
  attempt = attempted(1, [])
  expect attempt.flight.ending == Ending.hit_cliff and attempt.seal_count() == 0
}

test "a lantern is lit from 55 spans above or below, and no further" {
  lantern = Lantern { x: 0, y: 100 * span }
  expect [44, 45, 155, 156].map(y => lantern.is_near(Glider { x: 0, y: y * span }))
    == [false, true, true, false]
  expect not lantern.is_near(Glider { x: -30 * span, y: 100 * span })
}

test "the lesson about isles stops a carpet that spends its birds before the first one" {
  attempt = attempted(5, List.filled(60, true))
  expect attempt.flight.ending == Ending.hit_isle and attempt.seal_count() == 0
  expect attempt.course.land.features[0].covers(attempt.flight.glider.x)
}

test "the lanterns divide the way to the garden into nine even stretches" (number: SkyNumber) {
  attempt = Attempt(Frozen.of(weave(number)), :player(:from_take_off))
  garden = attempt.course.land.garden
  stops = [0] + attempt.lanterns.map(lantern => lantern.x) + [garden]
  for stop in 1..stops.size {
    expect (stops[stop] - stops[stop - 1] - garden / 9).abs() <= 8 * span
  }
}

// Her flight in the first sky, after this many ticks.
fn watched_for(ticks: Int) -> Attempt {
  var attempt = Attempt(Frozen.of(weave(1)), :weaver)
  for tick in 0..ticks { attempt.step(attempt.course.pulls[tick]) }
  attempt
}

test "a flight that's taken over goes on as one with the same pulls from take-off" (
  taken_after: u16,
  turns: List<u8>,
) {
  hers = weave(1).pulls
  ticks = Int(taken_after) % weave(1).weavers_flight.ticks()
  pulls = hers[..ticks] + by_turns(turns.map(turn => Int(turn)))
  var taken = watched_for(ticks)
  expect taken.take_the_thread()
  while taken.flight.ending is none { taken.step(pulls.get(taken.flight.ticks()) == true) }
  own = attempted(1, pulls)
  expect taken.flight == own.flight
    and taken.lanterns == own.lanterns
    and taken.pilot == :player(:partway)
}

test "the thread can be taken until the watched flight touches down, and only once" {
  last = weave(1).weavers_flight.ticks()
  var airborne = watched_for(each(0, last - 1)), down = watched_for(last)
  var own = Attempt(down.course, :player(:from_take_off))
  expect airborne.take_the_thread() and not airborne.take_the_thread()
  expect not down.take_the_thread() and down.pilot == :weaver
  expect not own.take_the_thread() and own.pilot == :player(:from_take_off)
}
