// Small landscapes and whole flights for other tests to use. Lengths are given in spans.
import ./attempt { Attempt }
import ./course { weave }
import ./glider { span }
import ./landing { Landing, landing_of }
import ./landscape { Feature, Kind, Landscape }
import ./skies { SkyNumber }

pub fn feature(kind: Kind, from: Int, to: Int) -> Feature {
  Feature { kind, from: from * span, to: to * span }
}

pub fn flats(garden: Int, features: [Feature] = []) -> Landscape {
  Landscape([60 * span], features, garden * span)
}

// After the last of `pulls`, it glides to the end.
pub fn attempted(number: SkyNumber, pulls: [Bool]) -> Attempt {
  var attempt = Attempt(Frozen.of(weave(number)), :player(:from_take_off))
  while attempt.flight.ending is none { attempt.step(pulls.get(attempt.flight.ticks()) == true) }
  attempt
}

// Glides for the first number of ticks, pulls for the second, and so on.
pub fn by_turns(ticks: [Int]) -> List<Bool> {
  var pulls = List<Bool>()
  for turn, length in ticks { pulls.grow_by(length, turn % 2 == 1) }
  pulls
}

// Five landings in the first sky, as ticks for `by_turns`. From best to worst they're C, A, B, D,
// E.
pub const flight_a = [180, 72, 504, 84]
pub const flight_b = [144, 60, 480, 48]
pub const flight_c = [120, 96, 516, 60]
pub const flight_d = [180, 84, 516, 108]
pub const flight_e = [120, 96, 516, 108]

pub fn landed(pulls: [Bool], sky: SkyNumber = 1) -> Landing {
  landing_of(attempted(sky, pulls)) else panic("these pulls were meant to land")
}

// Two bursts of 20 taps, one in every fifth tick, which land in the first sky.
pub fn drumming() -> List<Bool> {
  List.filled_by(
    832,
    tick => [132, 732].any(from => from <= tick < from + 100 and (tick - from) % 5 == 0),
  )
}
