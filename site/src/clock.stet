// Turns the browser's frames, which come at any rate, into the game's steady ticks.
import ./rules/glider { ticks_per_second }

const tick_ms = 1000.0 / F64(ticks_per_second)

// After a longer stall than this, the flight loses time and doesn't jump ahead.
const longest_frame_ms = 250.0

// Frames fall between ticks. To move smoothly, the rider is drawn this fraction of a tick ago.
pub var lag = 0.0

pub fn reset() { @lag = 0.0 }

pub fn run_while(is_running: fn() -> Bool, tick: fn()) {
  var last_frame = await Window.next_frame(), unspent_ms = 0.0
  while is_running() {
    now = await Window.next_frame()
    unspent_ms += min(now - last_frame, longest_frame_ms)
    last_frame = now
    while unspent_ms >= tick_ms and is_running() {
      unspent_ms -= tick_ms
      tick()
    }

    @lag = if is_running() { 1.0 - unspent_ms / tick_ms } else { 0.0 }
  }
}
