// Someone's try at a course, and how it's judged.
import ./course { Course, weave }
import ./flight { Flight, Waypoint, can_be_flown, flown }
import ./glider { Glider, span }
import ./landscape { Ending }

pub const lantern_count = 8
const lantern_reach = 55 * span

// `lit_at` is the tick in which the carpet first came near it.
pub data Lantern { x: Int, y: Int, lit_at: Int? = none }

fn Lantern.is_near(self, glider: Glider) -> Bool {
  (@x - glider.x).abs() <= lantern_reach / 2 and (@y - glider.y).abs() <= lantern_reach
}

spec fn Lantern.is_passed_by(self, route: [Waypoint]) -> Bool {
  any point in route {
    2 * (point.x - @x).abs() <= lantern_reach and (point.y - @y).abs() <= lantern_reach
  }
}

spec fn Lantern.hangs_on(self, route: [Waypoint]) -> Bool {
  any point in route { point.x == @x and point.y == @y }
}

pub table Seal | title: Str {
  landing      | "Land in the garden"
  lanterns     | "Light every lantern"
  thrift       | "Keep as much as the weaver"
}

// The player has the thread from take-off, or takes it partway through a flight that they were
// watching. A `recording` is a flight that was kept or sent, being flown again.
pub type Pilot = player(Joined) | weaver | recording
pub type Joined = from_take_off | partway

pub fn Pilot.is_watched(self) -> Bool { self is not :player(_) }

pub type Attempt {
  pub readonly pilot: Pilot,
  pub readonly course: Frozen<Course>,
  pub readonly flight: Flight,
  pub readonly lanterns: List<Lantern>,
  // Whether the thread was pulled in each tick so far.
  pub readonly pulls: ProofOnly<List<Bool>> = proof_only([]),
}
  // The carpet that's flown is the one that was verified.
  claim @flight.carpet.knots == @course.knots
  // So is the landscape, and the rules are those that it was verified by.
  claim @flight == flown(@course.land, @course.knots, @pulls)
  claim @flight.fits(@course.land)
  claim can_be_flown(@course.land, @course.knots, @pulls)
  claim every method { @course == old @course }
  // Only a watched flight changes hands, so the thread is never taken from the player, and a flight
  // that someone else began never passes for the player's own.
  claim every method {
    @pilot == old @pilot or ((old @pilot).is_watched() and @pilot == :player(:partway))
  }
  // Whoever pulls just as the weaver did lands.
  claim if @pulls == @course.pulls { @flight.ending == Ending.landed }
  // The lanterns hang on her route, and each is lit just if this flight has passed near it.
  claim @lanterns.size == lantern_count
  claim every lantern in @lanterns { lantern.hangs_on(@course.weavers_flight.route) }
  // They hang in the same places for everyone.
  claim @lanterns.map(lantern => Lantern { ..lantern, lit_at: none }) == hang_lanterns(@course)
  claim every lantern in @lanterns {
    (lantern.lit_at is not none) == lantern.is_passed_by(@flight.route)
  }

pub fn Attempt.new(course: Frozen<Course>, pilot: Pilot) -> Attempt {
  claim result.course == course and result.pilot == pilot and result.pulls == []

  Attempt { pilot, course, flight: Flight(course.knots), lanterns: hang_lanterns(course) }
}

// The lanterns are evenly spaced along the weaver's route, so they show a way through.
fn hang_lanterns(course: Course) -> List<Lantern> {
  List.filled_by(lantern_count, index => {
    x = course.land.garden * (index + 1) / (lantern_count + 1)
    point = course.weavers_flight.route.first_where(point => point.x >= x)
      else panic("the weaver's route reaches the garden")
    Lantern { x: point.x, y: point.y }
  })
}

pub fn Attempt.step(edit self, is_pulling: Bool) {
  claim @pulls == old @pulls + [is_pulling] and @pilot == old @pilot

  @flight.step(@course.land, is_pulling)
  prove @flight == (old @flight).stepped(@course.land, is_pulling)
  @pulls = proof_only(@pulls + [is_pulling])
  for edit lantern in @lanterns {
    if lantern.lit_at is none and lantern.is_near(@flight.glider) {
      lantern.lit_at = @flight.ticks()
    }
  }
}

// Hands a watched flight to the player. Returns false if it's theirs already, or is over.
pub fn Attempt.take_the_thread(edit self) -> Bool {
  claim result == (old @pilot is :weaver | :recording and old @flight.ending is none)
  claim @pilot == (if result { Pilot.player(:partway) } else { old @pilot })

  // Nothing changes but who's flying.
  claim identical(self, Attempt { ..old self, pilot: @pilot })

  if not @pilot.is_watched() or @flight.ending is not none { return false }
  @pilot = :player(:partway)
  true
}

// Only the player's own attempt counts, for seals, as a best or in a challenge. One that they took
// over partway is practice.
pub fn Attempt.is_own(self) -> Bool { @pilot == :player(:from_take_off) }

pub fn Attempt.lanterns_lit(self) -> Int { @lanterns.count(lantern => lantern.lit_at is not none) }

// How much of the way to the garden has been flown.
pub fn Attempt.percent_flown(self) -> Int {
  // A flight that fell short is never told that it went all the way.
  claim if @course.land.garden > 0 { (result == 100) == (@flight.glider.x >= @course.land.garden) }

  min(100 * @flight.glider.x / @course.land.garden, 100)
}

pub fn Attempt.has_earned(self, seal: Seal) -> Bool {
  // Crashing early, with the carpet still whole, earns nothing.
  claim if result { @flight.ending == Ending.landed }
  claim if @flight.ending == Ending.landed {
    result == match seal {
      :landing => true
      :lanterns => every lantern in @lanterns { lantern.is_passed_by(@flight.route) }
      :thrift => @flight.spent.size <= @course.weavers_flight.spent.size
    }
  }

  // No seal is out of reach, since flying as the weaver did earns it.
  claim if @pulls == @course.pulls { result }

  if @flight.ending != Ending.landed { return false }
  match seal {
    :landing => true
    :lanterns => @lanterns_lit() == lantern_count
    :thrift => @flight.carpet.area() >= @course.weavers_flight.carpet.area()
  }
}

pub fn Attempt.seal_count(self) -> Int {
  claim result == [Seal.landing, :lanterns, :thrift].count(seal => @has_earned(seal))
  claim (result > 0) == (@flight.ending == Ending.landed)

  Seal.all.count(seal => @has_earned(seal))
}

// The seals go by the flight alone, whoever flew it.
pub proof fn Attempt.earns_the_same_as(self, other: Attempt) {
  require other.course == @course and other.flight == @flight
  claim other.seal_count() == @seal_count()

  prove every index in 0..lantern_count {
    other.lanterns[index].x == @lanterns[index].x and other.lanterns[index].y == @lanterns[index].y
  }
}

// A claim about the page's attempt needs to be shown that there can be one.
pub spec fn first_attempt() -> Attempt { Attempt(Frozen.of(weave(1)), :player(:from_take_off)) }
