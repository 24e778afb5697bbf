// The state of the game that's being played, and the clock that drives it.
import browser
import router
import storage
import ./bests { Standing }
import ./grips
import ./logbook
import ./rules/attempt { Attempt, Pilot }
import ./rules/course { weave }
import ./rules/ghost { Ghost, ghost_after }
import ./rules/glider { ticks_per_second }
import ./rules/landing { Landing, landing_from, landing_of }
import ./rules/skies { SkyNumber, sky_of }
import ./sound

const tick_ms = 1000.0 / F64(ticks_per_second)

// After a longer stall than this, the flight loses time and doesn't jump ahead.
const longest_frame_ms = 250.0

// A flight stays `down` for a moment, to show where it ended, before it's `reported`.
pub type Phase = ready | flying | paused | down | reported

pub var attempt = Attempt(Frozen.of(weave(sky_in_address() else logbook.next_to_fly())), :player)
live course = @attempt.course
pub live number = @attempt.course.sky
pub live sky = sky_of(@number)
pub live pilot = @attempt.pilot
pub var phase = Phase.ready

pub live best = bests.best_on(@course)

// What the address says of a challenge, until a sky is chosen. None of it can be trusted.
data Invitation { sky: SkyNumber?, code: Text }

var invitation = router.query("challenge").map(code => Invitation { sky: sky_in_address(), code })

pub live challenge = match @invitation {
  some(invited) if invited.sky == @number => landing_from(invited.code, @course)
  else => none
}

pub live is_challenge_unusable = @invitation is not none and @challenge is none

live rival = if @challenge is none { @best } else { @challenge }

// It's none until the player has landed this attempt.
pub var standing: Standing? = none

// It's chosen as the player gets the thread, so the report still has it after a new best.
var ghost: Ghost? = none

live ghost_hidden = storage.slot("ghost_hidden", false)
pub live is_ghost_hidden = @ghost_hidden.value
pub live shown_ghost = if @is_ghost_hidden { none } else { @ghost }

// Frames fall between ticks. To move smoothly, the rider is drawn this fraction of a tick ago.
pub var lag = 0.0

pub live is_pulling = match @pilot {
  :player | :taker => grips.held.size > 0
  :weaver => @attempt.course.pulls.get(@attempt.flight.ticks()) == true
  :recording => @challenge?.is_pulled_after(@attempt.flight) == true
}

fn sky_in_address() -> SkyNumber? { SkyNumber.of(try router.query("sky")?.to_int()) }

pub fn link_to(landing: Landing) -> Text {
  page = "{window.origin}{window.location.pathname}"
  "{page}?sky={landing.attempt.course.sky}&challenge={landing.code()}"
}

pub fn choose(chosen: SkyNumber) {
  @invitation = none
  @attempt = Attempt(Frozen.of(weave(chosen)), :player)
  start_over()
  router.replace("?sky={chosen}")
}

pub fn start_over() {
  @attempt = Attempt(@attempt.course, :player)
  @standing = none
  @ghost = none
  grips.let_go_of_all()
  @lag = 0.0
  @phase = :ready
}

// Plays back the flight that the carpet was woven from.
pub fn watch_the_weaver() { watch(:weaver) }

pub fn watch_the_challenge() { watch(:recording) }

fn watch(watched: Pilot) {
  start_over()
  @attempt = Attempt(@attempt.course, watched)
  fly_on()
}

// Pauses the flight that's being watched, and makes it the player's. Returns false if there's none
// in the air.
pub fn take_the_thread() -> Bool {
  claim result
    == (old @attempt.pilot is :weaver | :recording and old @attempt.flight.ending is none)

  // The carpet is just as it was, and waits with nothing pulling it.
  claim @attempt.flight == old @attempt.flight and @attempt.lanterns == old @attempt.lanterns
  claim if result {
    @attempt.pilot == :taker and grips.held.size == 0 and not grips.was_tapped
  }

  claim if result and old @phase is :flying | :paused { @phase == :paused }

  // Otherwise nothing changes, not even a pull that the player is making.
  claim if not result {
    @attempt == old @attempt
      and @phase == old @phase
      and @ghost == old @ghost
      and grips.held == old grips.held
      and grips.was_tapped == old grips.was_tapped
  }

  if not @attempt.take_the_thread() { return false }
  pause()
  call_ghost()
  true
}

pub fn fly_on() {
  sound.wake()
  if @phase == :ready and @pilot == :player { call_ghost() }
  if @phase is :ready | :paused { @phase = :flying }
}

fn call_ghost() {
  // Whatever was sent or saved, it's a landing on the course that's being flown. It's as far along
  // as if it had taken off with this attempt.
  claim if @ghost is some(called) {
    called.landing.attempt.course == @attempt.course
      and called.flight.ticks()
        == min(@attempt.flight.ticks(), called.landing.attempt.flight.ticks())
  }

  @ghost = @rival.map(landing => ghost_after(landing, @attempt.flight.ticks()))
}

pub fn toggle_ghost() { @ghost_hidden.set(not @is_ghost_hidden) }

pub fn pause() {
  if @phase == :flying { @phase = :paused }
  grips.let_go_of_all()
}

task fly {
  run while @phase == :flying

  var last_frame = await Window.next_frame(), unspent_ms = 0.0
  while @attempt.flight.ending is none {
    now = await Window.next_frame()
    unspent_ms += min(now - last_frame, longest_frame_ms)
    last_frame = now
    while unspent_ms >= tick_ms and @attempt.flight.ending is none {
      unspent_ms -= tick_ms
      tick()
    }

    @lag = if @attempt.flight.ending is none { 1.0 - unspent_ms / tick_ms } else { 0.0 }
  }

  grips.let_go_of_all()
  @phase = :down
  if @pilot == :player { logbook.record(@number, @attempt.seal_count()) }
  if @pilot == :player and landing_of(@attempt) is some(landing) {
    @standing = bests.offer(landing)
  }
}

fn tick() {
  (knot, lanterns_lit) = (@attempt.flight.spent.size, @attempt.lanterns_lit())
  step_flights()
  if @attempt.flight.spent.get(knot) is some(motif) { sound.play_knot(motif, knot) }
  if @attempt.lanterns_lit() > lanterns_lit { sound.play_lantern() }
  if @attempt.flight.ending is some(ending) { sound.play_ending(ending) }
}

fn step_flights() {
  // The player's flight follows from the player's own presses, whatever ghost there is.
  claim if old @attempt.pilot is :player | :taker {
    @attempt.flight == (old @attempt.flight).stepped(
      old @attempt.course.land,
      old grips.held.size > 0 or old grips.was_tapped,
    )
  }

  // The ghost flies one tick for each of the player's, until it has landed.
  claim if old @ghost is some(before) {
    @ghost is some(after)
      and after.landing == before.landing
      and after.flight.ticks()
        == min(before.flight.ticks() + 1, before.landing.attempt.flight.ticks())
  }

  @attempt.step(@is_pulling or grips.was_tapped)
  grips.forget_tap()
  if edit @ghost is some(racing) { racing.step() }
}

task report_after_a_moment {
  run while @phase == :down

  await sleep(1s)
  if @pilot.is_watched() { start_over() } else { @phase = :reported }
}

// A key that's let go in another window is never reported, and nobody is watching the carpet.
task pause_when_left {
  loop {
    await Window.wait_for(["blur", "visibilitychange"])
    pause()
  }
}
