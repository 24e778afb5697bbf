// A landing that's being flown again beside the player. It has a flight and nothing else, so it has
// no lanterns to light.
import ./flight { Flight }
import ./landing { Landing }

pub type Ghost { pub readonly landing: Landing, pub readonly flight: Flight }
  // It's the very flight that landed, as far as it has got, with each knot spent in the same tick.
  claim @landing.is_followed_by(@flight)
  claim @flight.route.is_prefix_of(@landing.attempt.flight.route)
  // So it never crashes.
  claim if @flight.ending is not none { @flight == @landing.attempt.flight }

pub fn Ghost.new(landing: Landing) -> Ghost {
  claim result.landing == landing and result.flight.ticks() == 0

  Ghost { landing, flight: Flight(landing.attempt.course.knots) }
}

pub fn Ghost.is_pulling(self) -> Bool { @landing.is_pulled_after(@flight) }

pub fn Ghost.step(edit self) {
  claim @landing == old @landing
  claim @flight.ticks() == min(old @flight.ticks() + 1, @landing.attempt.flight.ticks())

  proof @landing.is_followed_on(@flight, @is_pulling())
  @flight.step(@landing.attempt.course.land, @is_pulling())
}

// A ghost that joins a flight which is this many ticks old.
pub fn ghost_after(landing: Landing, ticks: Int) -> Ghost {
  require ticks >= 0
  claim result.landing == landing
  claim result.flight.ticks() == min(ticks, landing.attempt.flight.ticks())

  var ghost = Ghost(landing)
  for _ in 0..ticks { ghost.step() }
  ghost
}
