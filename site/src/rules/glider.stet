// How a carpet moves through the air. It's all in whole numbers, so that a flight which has been
// verified once goes the same way in every browser.
import ./carpet { Motif, knots_per_row, most_knots }

pub const ticks_per_second = 60

// Lengths are in thousandths of a span, and a span is about a pixel. Speeds are per tick.
pub const span = 1000
pub const cruising_speed = 2500

// Above this height the air is too thin to hold a carpet up, so lift can't be hoarded.
pub const thin_air = 540 * span

const bird_lift = 560
const arrow_thrust = 460
pub const ward_ticks = 11

// Each tick, a speed closes this fraction of the gap to the speed that the air would give it.
const speed_easing = 40
const climb_easing = 24

pub data Wind { forward: Int = 0, upward: Int = 0 }

// `shelter` is the number of ticks for which the wind can't reach it.
pub data Glider { x: Int, y: Int, speed: Int = cruising_speed, climb: Int = 0, shelter: Int = 0 }

// How fast a carpet of this many knots sinks in still air.
pub fn sink_rate(area: Size) -> Int {
  claim result > 0

  220 + 30_000 / (area + 12)
}

// The glider once it has had the magic of one knot.
pub fn Glider.given(self, motif: Motif) -> Glider {
  claim result.climb == @climb + (if motif == :bird { bird_lift } else { 0 })
  claim result.speed == @speed + (if motif == :arrow { arrow_thrust } else { 0 })
  claim result.shelter == @shelter + (if motif == :ward { ward_ticks } else { 0 })
  claim result.x == @x and result.y == @y

  match motif {
    :bird => Glider { ..self, climb: @climb + bird_lift }
    :arrow => Glider { ..self, speed: @speed + arrow_thrust }
    :ward => Glider { ..self, shelter: @shelter + ward_ticks }
    :plain => self
  }
}

// The glider one tick later, on a carpet of this area.
pub fn Glider.drifted(self, wind: Wind, area: Size) -> Glider {
  spec air = if @shelter > 0 { Wind {} } else { wind }
  spec sinking = sink_rate(area) + max(@y - thin_air, 0) / 16
  claim closes(air.upward - sinking - @climb, result.climb - @climb, climb_easing)
  claim closes(air.forward + cruising_speed - @speed, result.speed - @speed, speed_easing)
  claim result.x == @x + result.speed and result.y == @y + result.climb
  claim result.shelter == max(@shelter - 1, 0)

  // It goes on changing until it's just what the air and the area give, whatever came before.
  claim (result.climb == @climb) == (@climb == air.upward - sinking)
  claim (result.speed == @speed) == (@speed == air.forward + cruising_speed)

  felt = if @shelter > 0 { Wind {} } else { wind }
  thinness = max(@y - thin_air, 0) / 16
  speed = eased(@speed, cruising_speed + felt.forward, speed_easing)
  climb = eased(@climb, felt.upward - sink_rate(area) - thinness, climb_easing)
  Glider { x: @x + speed, y: @y + climb, speed, climb, shelter: max(@shelter - 1, 0) }
}

// Whether a change is one tick's share of a gap. Only a gap that's closed has a share of nothing.
spec fn closes(gap: Int, change: Int, easing: Int) -> Bool {
  if gap == 0 { return change == 0 }
  (change > 0) == (gap > 0) and change.abs() == max(gap.abs() / easing, 1)
}

// It moves by at least one, or rounding would stop it short of the target for good.
fn eased(value: Int, target: Int, easing: Int) -> Int {
  gap = target - value
  value + if gap.abs() < easing { gap.clamp(-1, 1) } else { gap / easing }
}

pub proof fn more_carpet_never_glides_worse(glider: Glider, wind: Wind, less: Size, more: Size) {
  require less <= more
  claim sink_rate(more) <= sink_rate(less)
  claim glider.drifted(wind, more).y >= glider.drifted(wind, less).y
  claim glider.drifted(wind, more).x == glider.drifted(wind, less).x
}

// Until a glide is steady, rounding can hide the loss of some rows, but not of half the carpet.
pub proof fn half_a_carpet_glides_worse(glider: Glider, wind: Wind, half: Size, whole: Size) {
  require half > 0 and whole == 2 * half and whole <= most_knots
  claim glider.drifted(wind, half).y < glider.drifted(wind, whole).y
}

pub proof fn every_row_counts(area: Size, with_another_row: Size) {
  require with_another_row == area + knots_per_row and with_another_row <= most_knots
  claim sink_rate(with_another_row) < sink_rate(area)
}

// A player who burns a row in a steady glide pays for it in height, from the first tick.
pub proof fn a_steady_glide_feels_every_row(glider: Glider, wind: Wind, less: Size, more: Size) {
  require less + knots_per_row <= more <= most_knots
  require glider.drifted(wind, more).climb == glider.climb
  claim glider.drifted(wind, less).y < glider.drifted(wind, more).y
}

// A bird changes only the height that's reached, and an arrow only the distance.
pub proof fn birds_lift_and_arrows_hurry(glider: Glider, wind: Wind, area: Size) {
  spec unaided = glider.drifted(wind, area)
  spec lifted = glider.given(:bird).drifted(wind, area)
  spec hurried = glider.given(:arrow).drifted(wind, area)
  claim lifted.y > unaided.y and lifted.x == unaided.x
  claim hurried.x > unaided.x and hurried.y == unaided.y
}

// Each magic motif is worth the knot that it costs, even the carpet's last.
pub proof fn no_motif_is_a_dud(glider: Glider, wind: Wind, before: Size, after: Size) {
  require before == after + 1 and glider.shelter >= 0

  spec unaided = glider.drifted(wind, before)
  spec warded = glider.given(:ward)
  claim glider.given(:bird).drifted(wind, after).y > unaided.y
  claim glider.given(:arrow).drifted(wind, after).x > unaided.x
  claim warded.drifted(wind, after) == warded.drifted(Wind {}, after)
}

pub proof fn shelter_keeps_out_any_wind(glider: Glider, wind: Wind, area: Size) {
  require glider.shelter > 0
  claim glider.drifted(wind, area) == glider.drifted(Wind {}, area)
}
