// Waits for a frame, and returns the time in seconds for ornaments such as rain and ripples. That
// stands still for someone who has asked for less motion.
pub fn next_frame() -> F64 {
  now = await Window.next_frame()
  if Window.matches_media("(prefers-reduced-motion: reduce)") { 0.0 } else { now / 1000.0 }
}
