import ./samples { by_turns, drumming, flight_a, landed }

test "a ghost is where its landing was in each tick, with the same knots gone, and then stays" {
  landing = landed(each(by_turns(flight_a), drumming()))
  original = landing.attempt.flight
  var ghost = Ghost(landing)
  for tick in 1..=original.ticks() {
    ghost.step()
    expect ghost.flight.route == original.route[..tick]
  }

  for _ in 0..100 { ghost.step() }
  expect ghost.flight == original
}

test "a ghost holds the thread steadily through a long pull" {
  var ghost = Ghost(landed(by_turns(flight_a))), pulls = List<Bool>()
  for _ in 0..900 {
    pulls.push(ghost.is_pulling())
    ghost.step()
  }

  expect pulls == by_turns(flight_a + [60])
}

test "a ghost that joins late is as far along as its landing was, or has landed" {
  landing = landed(by_turns(flight_a))
  route = landing.attempt.flight.route
  ticks = each(0, 1, 182, 480, route.size, route.size + 100)
  expect ghost_after(landing, ticks).flight.route == route[..min(ticks, route.size)]
}
