// A landing that's being flown again beside the player. It has a flight and nothing else, so it has
// no lanterns to light.
import ./flight { Flight }
import ./landing { Landing }

pub type Ghost { pub readonly landing: Landing, pub readonly flight: Flight }

pub fn Ghost.new(landing: Landing) -> Ghost {
  Ghost { landing, flight: Flight(landing.attempt.course.knots) }
}

pub fn Ghost.is_pulling(self) -> Bool { @landing.is_pulled_after(@flight) }

pub fn Ghost.step(edit self) { @flight.step(@landing.attempt.course.land, @is_pulling()) }
