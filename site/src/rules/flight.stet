// One flight, a tick at a time. The player's flights and the weaver's both go through `step`.
import ./carpet { Carpet, Motif }
import ./glider { Glider, span }
import ./landscape { Ending, Landscape }

pub const launch = Glider { x: 0, y: 280 * span }

// A knot takes this long to come undone, so tapping the button is no faster than holding it.
pub const ticks_per_knot = 4

// Where the carpet was after a tick, and the knot that it spent in that tick.
pub data Waypoint { x: Int, y: Int, knot: Motif? }

pub type Flight {
  pub readonly carpet: Carpet,
  pub readonly glider: Glider = launch,
  // The motifs whose effects the glider has been given.
  pub readonly spent: List<Motif> = [],
  pub readonly route: List<Waypoint> = [],
  pub readonly ending: Ending? = none,
  ticks_until_knot: Int = 0,
}
  // Each knot that's gone was spent exactly once, in weaving order, and no other knot was.
  claim @spent == @carpet.knots[..@carpet.unravelled]
  claim 0 <= @ticks_until_knot < ticks_per_knot

pub fn Flight.new(knots: [Motif]) -> Flight {
  claim result.carpet.knots == knots and result.carpet.unravelled == 0

  Flight { carpet: Carpet(knots) }
}

pub fn Flight.ticks(self) -> Int { @route.size }

pub fn Flight.step(edit self, land: Landscape, is_pulling: Bool) {
  spec was_flying = old @ending is none
  spec is_knot_due = is_pulling and old @ticks_until_knot <= 0 and old @carpet.area() > 0
  spec wind = land.wind_at(old @glider.x)
  claim @carpet.knots == old @carpet.knots
  claim if not was_flying { identical(self, old self) }

  // A pull undoes just the next knot, and the glider gets that knot's effect once.
  claim if was_flying and is_knot_due {
    @carpet.unravelled == old @carpet.unravelled + 1
      and @glider
        == (old @glider).given(@carpet.knots[old @carpet.unravelled]).drifted(wind, @carpet.area())
  }

  // Otherwise there's no magic, and no carpet is lost.
  claim if was_flying and not is_knot_due {
    @carpet.unravelled == old @carpet.unravelled
      and @glider == (old @glider).drifted(wind, @carpet.area())
  }

  // The wait for the next knot always runs down, so a pull can't be ignored for long.
  claim if was_flying and not is_knot_due { @ticks_until_knot == max(old @ticks_until_knot - 1, 0) }

  // The landscape alone decides whether the flight ends, and how.
  claim if was_flying { @ending == land.ending_at(@glider.x, @glider.y) }

  // Nobody flies on underground or in an isle, or is stopped by open air, or is said to have landed
  // short of the garden.
  claim if was_flying { (@ending is none) == land.is_open_air(@glider.x, @glider.y) }
  claim if was_flying and @ending == Ending.landed { @glider.x >= land.garden }

  if @ending is not none { return }
  knot = if is_pulling and @ticks_until_knot <= 0 { @carpet.unravel() } else { none }
  if knot is some(motif) {
    @glider = @glider.given(motif)
    @spent.push(motif)
    @ticks_until_knot = ticks_per_knot
  }

  @ticks_until_knot = max(@ticks_until_knot - 1, 0)
  @glider = @glider.drifted(land.wind_at(@glider.x), @carpet.area())
  @route.push(Waypoint { x: @glider.x, y: @glider.y, knot })
  @ending = land.ending_at(@glider.x, @glider.y)
}

// Where the next ticks lead if the thread is left alone. It stops where the flight would end.
pub fn Flight.forecast(self, land: Landscape, ticks: Int) -> List<Waypoint> {
  var future = Flight { ..self, route: [] }
  for _ in 0..ticks { future.step(land, false) }
  future.route
}

// Flies a fresh carpet for one tick for each item of `pulls`, which says if the button is held.
pub fn replay(land: Landscape, knots: [Motif], pulls: [Bool]) -> Flight {
  var flight = Flight(knots)
  for is_pulling in pulls { flight.step(land, is_pulling) }
  flight
}
