// What the player is holding the thread with.

// The thread can be held by several things at once, and is pulled until they've all let go.
pub type Grip = key(Text) | pointer(Int)

pub var held = Set<Grip>()

// A tap can be over before the next tick, and should still pull.
pub var was_tapped = false

pub fn grab(grip: Grip) {
  @held.add(grip)
  @was_tapped = true
}

pub fn let_go(grip: Grip) { @held.swap_remove(grip) }

pub fn forget_tap() { @was_tapped = false }

pub fn let_go_of_all() {
  @held = Set<Grip>()
  forget_tap()
}
