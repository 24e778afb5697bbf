// Small landscapes and whole flights for other tests to use. Lengths are given in spans.
import ./attempt { Attempt }
import ./course { weave }
import ./glider { span }
import ./landscape { Feature, Kind, Landscape }
import ./skies { SkyNumber }

pub fn feature(kind: Kind, from: Int, to: Int) -> Feature {
  Feature { kind, from: from * span, to: to * span }
}

pub fn flats(garden: Int, features: [Feature] = []) -> Landscape {
  Landscape([60 * span], features, garden * span)
}

// After the last of `pulls`, it glides to the end.
pub fn attempted(number: SkyNumber, pulls: [Bool]) -> Attempt {
  var attempt = Attempt(Frozen.of(weave(number)), :player)
  while attempt.flight.ending is none { attempt.step(pulls.get(attempt.flight.ticks()) == true) }
  attempt
}

// Glides for the first number of ticks, pulls for the second, and so on.
pub fn by_turns(ticks: [Int]) -> List<Bool> {
  var pulls = List<Bool>()
  for turn, length in ticks { pulls.grow_by(length, turn % 2 == 1) }
  pulls
}
