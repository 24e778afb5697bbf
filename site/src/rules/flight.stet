// One flight, a tick at a time. The player's flights and the weaver's both go through `step`.
import ./carpet { Carpet, Motif }
import ./glider { Glider, span }
import ./landscape { Ending, Landscape }

pub const launch = Glider { x: 0, y: 280 * span }

// A knot takes this long to come undone, so tapping the button is no faster than holding it.
pub const ticks_per_knot = 4

// Not even a whole carpet of arrows goes further than this in a tick.
const top_speed = 8 * span

// Where the carpet was after a tick, and the knot that it spent in that tick.
pub data Waypoint { x: Int, y: Int, knot: Motif? }

pub type Flight {
  pub readonly carpet: Carpet,
  pub readonly glider: Glider = launch,
  // The motifs whose effects the glider has been given.
  pub readonly spent: List<Motif> = [],
  pub readonly route: List<Waypoint> = [],
  pub readonly ending: Ending? = none,
  ticks_until_knot: Int = 0,
}
  // Each knot that's gone was spent exactly once, in weaving order, and no other knot was.
  claim @spent == @carpet.knots[..@carpet.unravelled]
  claim 0 <= @ticks_until_knot < ticks_per_knot
  // The route marks just those knots, and ends where the carpet is.
  claim @route.filter_map(point => point.knot) == @spent
  claim if @route.last() is some(point) { point.x == @glider.x and point.y == @glider.y }
  // Every knot has had its ticks, or is still being waited for.
  claim @carpet.unravelled * ticks_per_knot <= @route.size + @ticks_until_knot
  // Nor can gliding save up time for a burst of taps: no two knots ever go closer together.
  claim every tick in 0..@route.size {
    if @route[tick].knot is not none {
      tick + ticks_per_knot <= @route.size + @ticks_until_knot
        and every later in tick + 1..min(tick + ticks_per_knot, @route.size) {
          @route[later].knot is none
        }
    }
  }
  // It always moves on, and never so far in a tick that it could jump a cliff or an isle. The
  // drag of the ticks between two knots takes back what an arrow gave.
  claim @glider.speed > 0
    and @glider.speed <= top_speed - 130 * (ticks_per_knot - 1 - @ticks_until_knot)
  // The route that's been flown is never redrawn.
  claim every method {
    @route.size >= old @route.size and @route[..old @route.size] == old @route
  }

pub fn Flight.new(knots: [Motif]) -> Flight {
  claim result.carpet.knots == knots and result.carpet.unravelled == 0
  claim result.glider == launch and result.route.is_empty() and result.ending is none

  Flight { carpet: Carpet(knots) }
}

pub fn Flight.ticks(self) -> Int { @route.size }

// Pulling makes no difference while a knot is still coming undone.
pub fn Flight.is_undoing_a_knot(self) -> Bool { @ticks_until_knot > 0 }

// Whether the route fits this landscape. It's all in open air until the flight ends, which is as
// soon as it touches anything, and it's a landing just if what it touched is the garden.
pub spec fn Flight.fits(self, land: Landscape) -> Bool {
  last = @route.last() else return @ending is none
  (@ending is none) == land.is_open_air(last.x, last.y)
    and (@ending == Ending.landed) == land.is_on_the_lawn(last.x, last.y)
    and every tick in 0..@route.size - 1 { land.is_open_air(@route[tick].x, @route[tick].y) }
}

pub fn Flight.step(edit self, land: Landscape, is_pulling: Bool) {
  spec was_flying = old @ending is none
  spec is_knot_due = is_pulling and old @ticks_until_knot <= 0 and old @carpet.area() > 0
  spec wind = land.wind_at(old @glider.x)
  claim @carpet.knots == old @carpet.knots
  claim if not was_flying { identical(self, old self) }

  // A pull undoes just the next knot, and the glider gets that knot's effect once.
  claim if was_flying and is_knot_due {
    @carpet.unravelled == old @carpet.unravelled + 1
      and @glider
        == (old @glider).given(@carpet.knots[old @carpet.unravelled]).drifted(wind, @carpet.area())
  }

  // Otherwise there's no magic, and no carpet is lost.
  claim if was_flying and not is_knot_due {
    @carpet.unravelled == old @carpet.unravelled
      and @glider == (old @glider).drifted(wind, @carpet.area())
  }

  // The wait for the next knot always runs down, so a pull can't be ignored for long.
  claim if was_flying and not is_knot_due { @ticks_until_knot == max(old @ticks_until_knot - 1, 0) }

  // The route gains one point: where the carpet now is, and the knot that it's just spent.
  claim if was_flying {
    knot = if is_knot_due { old @carpet.next_knot() } else { none }
    @route == old @route + [Waypoint { x: @glider.x, y: @glider.y, knot }]
  }

  // The landscape alone decides whether the flight ends, and how.
  claim if was_flying { @ending == land.ending_at(@glider.x, @glider.y) }

  // Nobody flies on underground or in an isle, or is stopped by open air, or is said to have landed
  // short of the garden.
  claim if was_flying { (@ending is none) == land.is_open_air(@glider.x, @glider.y) }
  claim if was_flying and @ending == Ending.landed { @glider.x >= land.garden }
  claim if (old self).fits(land) { @fits(land) }

  if @ending is not none { return }
  knot = if is_pulling and @ticks_until_knot <= 0 { @carpet.unravel() } else { none }
  if knot is some(motif) {
    @glider = @glider.given(motif)
    @spent.push(motif)
    @ticks_until_knot = ticks_per_knot
  }

  @ticks_until_knot = max(@ticks_until_knot - 1, 0)
  @glider = @glider.drifted(land.wind_at(@glider.x), @carpet.area())
  @route.push(Waypoint { x: @glider.x, y: @glider.y, knot })
  @ending = land.ending_at(@glider.x, @glider.y)
}

// `step` as an expression, which is the form that a claim can call. Code calls it too, where its
// proof has to match such a claim step for step.
pub fn Flight.stepped(take self, land: Landscape, is_pulling: Bool) -> Flight {
  @step(land, is_pulling)
  self
}

// Where the next ticks lead if the thread is left alone. It stops where the flight would end.
pub fn Flight.forecast(self, land: Landscape, ticks: Int) -> List<Waypoint> {
  // Starting with an empty route saves copying the whole route in every frame. But a flight's route
  // has to mark each knot that's gone, so this one gets a new carpet, of just the knots that are
  // left. That has the same area, and so glides the same.
  scrap = Carpet(@carpet.knots[@carpet.unravelled..])
  var future = Flight {
    carpet: scrap,
    glider: @glider,
    ending: @ending,
    ticks_until_knot: @ticks_until_knot,
  }

  for _ in 0..ticks { future.step(land, false) }
  future.route
}

// A count that has no limit, unlike an Int. Nothing proves how soon a glide ends, so the proof of
// `would_glide_in` couldn't show that an Int is large enough to count its ticks.
spec data Ticks { count: Int }

// The flight after this many more ticks with no pulling.
spec fn Flight.glided(self, land: Landscape, ticks: Int) -> Flight {
  if ticks <= 0 { self } else { @glided(land, ticks - 1).stepped(land, false) }
}

// Whether it has landed, or will if it's never pulled again.
pub spec fn Flight.lands_unpulled(self, land: Landscape) -> Bool {
  any ticks: Ticks { @glided(land, ticks.count).ending == Ending.landed }
}

// Unlike `forecast`, this glides to the very end, and on a copy of the whole flight. That lets it
// be proved of this very flight, where the forecast is only tested.
pub fn Flight.would_glide_in(self, land: Landscape) -> Bool {
  claim result == @lands_unpulled(land)

  var future = copy self
  var ticks: ProofOnly<Ticks> = proof_only(Ticks { count: 0 })
  while future.ending is none {
    invariant ticks.count >= 0 and future == @glided(land, ticks.count)

    future = future.stepped(land, false)
    ticks = proof_only(Ticks { count: ticks.count + 1 })
  }

  prove every other: Ticks {
    if @glided(land, other.count).ending == Ending.landed { future.ending == Ending.landed }
  } by {
    @has_one_ending(land, min(ticks.count, other.count), max(ticks.count, other.count))
  }

  future.ending == Ending.landed
}

proof fn Flight.has_one_ending(self, land: Landscape, earlier: Int, later: Int) {
  require earlier <= later
  decreases later - earlier
  claim if @glided(land, earlier).ending is not none {
    @glided(land, later) == @glided(land, earlier)
  }

  if earlier < later { @has_one_ending(land, earlier, later - 1) }
}

// The flight that these pulls make.
pub spec fn flown(land: Landscape, knots: [Motif], pulls: [Bool]) -> Flight {
  last = pulls.last() else return Flight(knots)
  flown(land, knots, pulls[..pulls.size - 1]).stepped(land, last)
}

// Whether each of these ticks can be flown, with no number overflowing.
pub spec fn can_be_flown(land: Landscape, knots: [Motif], pulls: [Bool]) -> Bool {
  every tick in 0..pulls.size {
    flown(land, knots, pulls[..tick]).stepped(land, pulls[tick]) returns _
  }
}

// The first pulls of a flight fly the first part of its route, and all of it if that's the end.
pub proof fn a_flight_begins_as_its_pulls_do(
  land: Landscape,
  knots: [Motif],
  pulls: [Bool],
  count: Int,
) {
  require 0 <= count <= pulls.size and can_be_flown(land, knots, pulls)

  spec part = flown(land, knots, pulls[..count])
  spec whole = flown(land, knots, pulls)
  claim part.route.is_prefix_of(whole.route)
  claim if part.ending is none { part.ticks() == count } else { part == whole }

  if count < pulls.size {
    a_flight_begins_as_its_pulls_do(land, knots, pulls[..pulls.size - 1], count)
  } else if count > 0 {
    a_flight_begins_as_its_pulls_do(land, knots, pulls[..count - 1], count - 1)
  }
}

// Flies a fresh carpet for one tick for each item of `pulls`, which says if the button is held.
pub fn replay(land: Landscape, knots: [Motif], pulls: [Bool]) -> Flight {
  claim result.carpet.knots == knots and result.fits(land)
  claim result == flown(land, knots, pulls)
  claim if result.ending is none {
    result.ticks() == pulls.size
  } else {
    result.ticks() <= pulls.size
  }

  // A button that's held throughout undoes a knot at once, and then as often as any can go.
  claim if pulls.all(is_pulling => is_pulling) {
    result.carpet.unravelled == min(knots.size, result.ticks().ceil_div(ticks_per_knot))
  }

  var flight = Flight(knots)
  for tick, is_pulling in pulls {
    invariant flight == flown(land, knots, pulls[..tick])
    invariant if pulls[..tick].all(was_pulling => was_pulling) and flight.carpet.area() > 0 {
      flight.carpet.unravelled * ticks_per_knot == flight.ticks() + flight.ticks_until_knot
    }

    flight.step(land, is_pulling)
  }

  flight
}

// No way of pressing the button spends more knots than holding it does for as long.
pub proof fn tapping_is_no_faster(land: Landscape, knots: [Motif], taps: [Bool], hold: [Bool]) {
  require hold.all(is_pulling => is_pulling)

  spec tapped = replay(land, knots, taps)
  spec held = replay(land, knots, hold)
  claim if tapped.ticks() <= held.ticks() { tapped.spent.size <= held.spent.size }
}
