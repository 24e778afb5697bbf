// What's saved of a flight that has ended, and how it stands beside the player's best.
import ./bests { Standing }
import ./logbook
import ./rules/attempt { Attempt }
import ./rules/landing { landing_of }

// It's none until the player has landed this attempt.
pub var standing: Standing? = none

pub fn save(attempt: Attempt) {
  if attempt.pilot != :player { return }
  logbook.record(attempt.course.sky, attempt.seal_count())
  if landing_of(attempt) is some(landing) { @standing = bests.offer(landing) }
}

pub fn clear() { @standing = none }
