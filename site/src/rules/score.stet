// A landing's result, and how two of them compare.

// `area` is the number of knots that were left.
pub data Score { seals: Int, area: Int, ticks: Int }

pub fn Score.beats(self, other: Score) -> Bool {
  // More seals is better, then more carpet, then fewer ticks.
  claim if @seals != other.seals {
    result == (@seals > other.seals)
  } else if @area != other.area {
    result == (@area > other.area)
  } else {
    result == (@ticks < other.ticks)
  }

  (@seals, @area, other.ticks) > (other.seals, other.area, @ticks)
}

// So a run of new bests can never come round to one that's worse than the first.
pub proof fn scores_are_ranked(first: Score, second: Score, third: Score) {
  claim if first == second {
    not first.beats(second)
  } else {
    first.beats(second) != second.beats(first)
  }

  claim if first.beats(second) and second.beats(third) { first.beats(third) }
}
