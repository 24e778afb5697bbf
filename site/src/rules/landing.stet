// A flight that reached the garden. One that comes from a link or from storage is flown again here,
// so nothing that it says about itself has to be believed.
import ./attempt { Attempt }
import ./carpet { most_knots }
import ./course { Course }
import ./flight { Flight, a_flight_begins_as_its_pulls_do, flown }
import ./landscape { Ending }
import ./recording
import ./score { Score }

pub type Landing { pub readonly attempt: Frozen<Attempt> }
  claim @attempt.flight.ending == Ending.landed

pub fn landing_of(attempt: Attempt) -> Landing? {
  claim (result is not none) == (attempt.flight.ending == Ending.landed)
  claim if result is some(landing) { landing.attempt == attempt }

  if attempt.flight.ending != Ending.landed { return none }
  Landing { attempt: Frozen.of(attempt) }
}

// A landing that counts. No other can become a best, be sent in a link, or win or tie a challenge.
pub type OwnLanding = Landing where it.attempt.is_own()

pub fn own_landing_of(attempt: Attempt) -> OwnLanding? {
  claim (result is not none)
    == (attempt.flight.ending == Ending.landed and attempt.pilot == :player(:from_take_off))
  claim if result is some(landing) { landing.attempt == attempt }

  OwnLanding.of(try landing_of(attempt))
}

pub fn Landing.score(self) -> Score {
  claim result.seals == @attempt.seal_count() and result.ticks == @attempt.flight.route.size
  claim result.area == @attempt.course.knots.size - @attempt.flight.spent.size

  flight = @attempt.flight
  Score { seals: @attempt.seal_count(), area: flight.carpet.area(), ticks: flight.ticks() }
}

// Whether to pull in the next tick, for a flight that's following this one. It holds on between two
// knots, so that a long pull is shown as one.
pub fn Landing.is_pulled_after(self, follower: Flight) -> Bool {
  follower.is_undoing_a_knot() or @attempt.flight.route.get(follower.ticks())?.knot is not none
}

// Whether a flight is just what this one was, after as many ticks.
pub spec fn Landing.is_followed_by(self, follower: Flight) -> Bool {
  follower.ticks() <= @attempt.pulls.size
    and follower
      == flown(@attempt.course.land, @attempt.course.knots, @attempt.pulls[..follower.ticks()])
}

// To follow a landing it's enough to pull when it spent a knot, since no other pull did anything.
pub proof fn Landing.is_followed_on(self, follower: Flight, is_pulling: Bool) {
  require @is_followed_by(follower)
  require follower.is_undoing_a_knot() or is_pulling == @is_pulled_after(follower)

  spec next = follower.stepped(@attempt.course.land, is_pulling)
  claim @is_followed_by(next) and next.route.is_prefix_of(@attempt.flight.route)
  claim next.ticks() == min(follower.ticks() + 1, @attempt.flight.ticks())
  claim (next.ending is not none) == (next == @attempt.flight)

  spec course = @attempt.course
  a_flight_begins_as_its_pulls_do(course.land, course.knots, @attempt.pulls, follower.ticks())
  if follower.ending is none {
    a_flight_begins_as_its_pulls_do(course.land, course.knots, @attempt.pulls, follower.ticks() + 1)
  }
}

// Whether it was flown on this course, and spent its knots in just these ticks.
pub spec fn Landing.is_recorded_as(self, knot_ticks: [u16], course: Frozen<Course>) -> Bool {
  @attempt.course == course and every tick in 0..@attempt.flight.ticks() {
    knot_ticks.any(knot => knot == tick) == (@attempt.flight.route[tick].knot is not none)
  }
}

pub fn Landing.code(self) -> Text {
  claim if @attempt.course.knots.size <= most_knots {
    result.size < 1300
      and recording.decode(result) is some(ticks)
      and @is_recorded_as(ticks, @attempt.course)
  }

  var knot_ticks = List<u16>()
  for tick, point in @attempt.flight.route {
    invariant knot_ticks.size
      == @attempt.flight.route[..tick].filter_map(earlier => earlier.knot).size
    invariant every knot in knot_ticks { knot < tick }
    invariant every earlier in 0..tick {
      knot_ticks.any(knot => knot == earlier) == (@attempt.flight.route[earlier].knot is not none)
    }

    // A u16 holds 18 minutes of ticks, and no carpet stays up for nearly so long.
    if point.knot is not none { knot_ticks.push(u16(tick)) }
  }

  recording.encode(knot_ticks)
}

// Whether a flight that follows this one is either still short of its end, or has become it.
spec fn Landing.is_retraced_by(self, follower: Flight) -> Bool {
  @is_followed_by(follower)
    and (if follower.ending is none {
      follower.ticks() < @attempt.flight.ticks()
    } else {
      follower == @attempt.flight
    })
}

// It's none if the code can't be read, or if its pulls don't land on this course.
pub fn landing_from(code: Str, course: Frozen<Course>) -> Landing? {
  claim if result is some(landing) {
    landing.attempt.course == course and landing.attempt.pilot == :recording
  }

  // A landing's own code gives that very flight.
  claim every original: Landing {
    if recording.decode(code) is some(ticks) and original.is_recorded_as(ticks, course) {
      result is some(landing) and landing.attempt.flight == original.attempt.flight
    }
  }

  knot_ticks = try recording.decode(code)
  var attempt = Attempt(course, :recording)
  while attempt.flight.ending is none {
    invariant attempt.course == course and attempt.pilot == :recording
    invariant every original: Landing {
      if original.is_recorded_as(knot_ticks, course) { original.is_retraced_by(attempt.flight) }
    }

    is_pulling = knot_ticks.any(tick => tick == attempt.flight.ticks())
    spec before = attempt.flight
    attempt.step(is_pulling)
    prove every original: Landing {
      if original.is_recorded_as(knot_ticks, course) { original.is_retraced_by(attempt.flight) }
    } by {
      if original.is_recorded_as(knot_ticks, course) { original.is_followed_on(before, is_pulling) }
    }
  }

  landing_of(attempt)
}

// What's kept or sent is the flight that was flown, and earns what it did.
pub proof fn Landing.comes_back_from_its_code(self) {
  require @attempt.course.knots.size <= most_knots
  claim if landing_from(@code(), @attempt.course) returns back {
    back is some(again) and again.attempt.flight == @attempt.flight and again.score() == @score()
  }

  if landing_from(@code(), @attempt.course) returns some(again) {
    @attempt.earns_the_same_as(again.attempt)
  }
}

pub type Verdict = won | tied | lost | practice

// How an attempt that's over did against a challenge.
pub fn verdict(attempt: Attempt, challenge: Landing) -> Verdict {
  // Nobody wins or ties with a flight that someone else began.
  claim if result is :won | :tied { attempt.pilot == :player(:from_take_off) }
  claim match landing_of(attempt) {
    some(_) if attempt.pilot != :player(:from_take_off) => result == :practice
    some(landing) => (result == :won) == landing.score().beats(challenge.score())
      and (result == :tied) == (landing.score() == challenge.score())
      and (result == :lost) == challenge.score().beats(landing.score())
    none => result == :lost
  }

  if attempt.flight.ending != Ending.landed { return :lost }
  score = own_landing_of(attempt)?.score() else return :practice
  if score == challenge.score() { return :tied }
  if score.beats(challenge.score()) { :won } else { :lost }
}
