// The ghost that the player is racing, and whether they've hidden it.
import storage
import ./rules/ghost { Ghost, ghost_after }
import ./rules/landing { Landing }

// It's chosen as the player gets the thread, so the report still has it after a new best.
pub var ghost: Ghost? = none

live hidden = storage.slot("ghost_hidden", false)
pub live is_hidden = @hidden.value
pub live shown_ghost = if @is_hidden { none } else { @ghost }

pub fn toggle() { @hidden.set(not @is_hidden) }

// Makes a ghost of this landing, beside a flight that's this many ticks old.
pub fn join(landing: Landing?, ticks: Int) {
  @ghost = landing.map(raced => ghost_after(raced, ticks))
}

pub fn leave() { @ghost = none }

pub fn step() {
  if edit @ghost is some(racing) { racing.step() }
}
