// What's saved of a flight that has ended, and how it stands beside the player's best.
import ./bests { Standing }
import ./logbook
import ./rules/attempt { Attempt }
import ./rules/landing { Landing, own_landing_of }
import ./rules/landscape { Ending }

// How the player's latest own landing stood when it was offered as a best.
var offered: Standing? = none

pub fn save_seals(attempt: Attempt) {
  if attempt.is_own() { logbook.record(attempt.course.sky, attempt.seal_count()) }
}

pub fn save_best(attempt: Attempt) {
  if own_landing_of(attempt) is some(landing) { @offered = bests.offer(landing) }
}

// How the attempt that has just ended stands, given its sky's best. It's none for a crash.
pub fn standing(attempt: Attempt, best: Landing?) -> Standing? {
  if attempt.flight.ending != Ending.landed { return none }
  if attempt.is_own() { @offered } else { :practice(best?.score()) }
}
