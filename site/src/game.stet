// The attempt that's being flown, and how it goes from its briefing to its report.
import ./address
import ./bests
import ./clock
import ./grips
import ./logbook
import ./results
import ./rival
import ./rules/attempt { Attempt, Pilot }
import ./rules/course { weave }
import ./rules/skies { SkyNumber, sky_of }
import ./sound

// A flight stays `down` for a moment, to show where it ended, before it's `reported`.
pub type Phase = ready | flying | paused | down | reported

pub var attempt = attempt_in(address.sky() else logbook.next_to_fly())
live course = @attempt.course
pub live number = @attempt.course.sky
pub live sky = sky_of(@number)
pub live pilot = @attempt.pilot
pub var phase = Phase.ready

pub live best = bests.best_on(@course)
pub live challenge = address.challenge_on(@course)
pub live is_challenge_unusable = address.has_invitation and @challenge is none

pub live is_pulling = match @pilot {
  :player(_) => grips.held.size > 0
  :weaver => @attempt.course.pulls.get(@attempt.flight.ticks()) == true
  :recording => @challenge?.is_pulled_after(@attempt.flight) == true
}

fn attempt_in(chosen: SkyNumber) -> Attempt {
  Attempt(Frozen.of(weave(chosen)), :player(:from_take_off))
}

pub fn choose(chosen: SkyNumber) {
  @attempt = attempt_in(chosen)
  start_over()
  address.show(chosen)
}

pub fn start_over() {
  @attempt = Attempt(@attempt.course, :player(:from_take_off))
  rival.leave()
  grips.let_go_of_all()
  clock.reset()
  @phase = :ready
}

// Plays back the flight that the carpet was woven from.
pub fn watch_the_weaver() { watch(:weaver) }

pub fn watch_the_challenge() { watch(:recording) }

fn watch(watched: Pilot) {
  start_over()
  @attempt = Attempt(@attempt.course, watched)
  fly_on()
}

// Pauses the flight that's being watched, and makes it the player's. Returns false if there's none
// in the air.
pub fn take_the_thread() -> Bool {
  claim result
    == (old @attempt.pilot is :weaver | :recording and old @attempt.flight.ending is none)

  // The carpet is just as it was, and waits with nothing pulling it.
  claim @attempt.flight == old @attempt.flight and @attempt.lanterns == old @attempt.lanterns
  claim if result {
    @attempt.pilot == :player(:partway) and grips.held.size == 0 and not grips.was_tapped
  }

  claim if result and old @phase is :flying | :paused { @phase == :paused }

  // Otherwise nothing changes, not even a pull that the player is making.
  claim if not result {
    @attempt == old @attempt
      and @phase == old @phase
      and rival.ghost == old rival.ghost
      and grips.held == old grips.held
      and grips.was_tapped == old grips.was_tapped
  }

  if not @attempt.take_the_thread() { return false }
  pause()
  call_ghost()
  true
}

pub fn fly_on() {
  sound.wake()
  if @phase == :ready and not @pilot.is_watched() { call_ghost() }
  if @phase is :ready | :paused { @phase = :flying }
}

fn call_ghost() {
  // Whatever was sent or saved, it's a landing on the course that's being flown. It's as far along
  // as if it had taken off with this attempt.
  claim if rival.ghost is some(called) {
    called.landing.attempt.course == @attempt.course
      and called.flight.ticks()
        == min(@attempt.flight.ticks(), called.landing.attempt.flight.ticks())
  }

  rival.join(if @challenge is none { @best } else { @challenge }, @attempt.flight.ticks())
}

pub fn pause() {
  if @phase == :flying { @phase = :paused }
  grips.let_go_of_all()
}

task fly {
  run while @phase == :flying

  await clock.run_while(() => @attempt.flight.ending is none, tick)
  grips.let_go_of_all()
  @phase = :down
  results.save_seals(@attempt)
  results.save_best(@attempt)
}

fn tick() {
  (knot, lanterns_lit) = (@attempt.flight.spent.size, @attempt.lanterns_lit())
  step_flights()
  if @attempt.flight.spent.get(knot) is some(motif) { sound.play_knot(motif, knot) }
  if @attempt.lanterns_lit() > lanterns_lit { sound.play_lantern() }
  if @attempt.flight.ending is some(ending) { sound.play_ending(ending) }
}

fn step_flights() {
  // The player's flight follows from the player's own presses, whatever ghost there is.
  claim if old @attempt.pilot is :player(_) {
    @attempt.flight == (old @attempt.flight).stepped(
      old @attempt.course.land,
      old grips.held.size > 0 or old grips.was_tapped,
    )
  }

  // The ghost flies one tick for each of the player's, until it has landed.
  claim if old rival.ghost is some(before) {
    rival.ghost is some(after)
      and after.landing == before.landing
      and after.flight.ticks()
        == min(before.flight.ticks() + 1, before.landing.attempt.flight.ticks())
  }

  @attempt.step(@is_pulling or grips.was_tapped)
  grips.forget_tap()
  rival.step()
}

task report_after_a_moment {
  run while @phase == :down

  await sleep(1s)
  if @pilot.is_watched() { start_over() } else { @phase = :reported }
}

// A key that's let go in another window is never reported, and nobody is watching the carpet.
task pause_when_left {
  loop {
    await Window.wait_for(["blur", "visibilitychange"])
    pause()
  }
}
