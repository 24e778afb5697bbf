// What the browser's keys and pointers mean to the game. Each press pulls the thread, starts the
// flight, runs one of the controls, or is dropped as an accident.
import browser
import widgets/shortcuts
import ./controls
import ./game
import ./grips { Grip }

// The press that starts a flight doesn't pull, so it costs no carpet.
fn press(grip: Grip) {
  match game.phase {
    :ready | :paused => game.fly_on()
    :flying if not game.pilot.is_watched() => grips.grab(grip)
    :flying | :down | :reported => {}
  }
}

// Keys

// In the air, Space always pulls. It resumes a taken flight at once, where "Fly on" would wait for
// it to come up. Otherwise it's left to any button that has the focus, and the gold button takes
// Enter too.
fn is_for_the_thread(key: Str) -> Bool {
  focused = document.active_element
  if focused?.id == "pull" { return key is " " | "Enter" }
  is_in_the_air = not game.pilot.is_watched() and game.phase is :flying | :down
  is_resuming = game.pilot == :player(:partway) and focused?.id == "fly"
  key == " " and (is_in_the_air or is_resuming or focused?.tag_name != "BUTTON")
}

pub fn press_key(event: KeyEvent) {
  if is_for_the_thread(event.key) {
    event.prevent_default()
    event.stop_propagation()
    if not event.repeat { press(:key(event.key)) }
  } else {
    press_shortcut(event)
  }
}

// Some browsers click the focused button when Space comes up, even if its press was prevented.
pub fn release_key(event: KeyEvent) {
  if is_for_the_thread(event.key) { event.prevent_default() }
  grips.let_go(:key(event.key))
}

var listener = shortcuts.Listener()

pub fn press_shortcut(event: KeyEvent) {
  if not event.repeat and @listener.press(event, controls.commands) is some(chosen) {
    controls.run(chosen)
  }
}

// A key that's still held mustn't press a button that the focus has moved to. This listens on the
// document, since a dialog keeps its keys from the page's handlers.
task ignore_held_keys {
  document.on_keydown(event => {
    is_on_a_button = document.active_element?.tag_name == "BUTTON"
    if event.repeat and event.key is " " | "Enter" and is_on_a_button { event.prevent_default() }
  }, capture: true)
}

// Pointers

// Lets a mouse, a pen or a finger hold the thread by this element. It captures the pointer, so as
// to hear a release that happens outside it.
pub fn hold_thread_by(element: HTMLElement) {
  element.on_pointerdown(event => {
    element.set_pointer_capture(event.pointer_id)
    press_pointer(:pointer(event.pointer_id), event.button)
  })

  element.on_pointermove(
    event => follow_buttons(:pointer(event.pointer_id), event.button, event.buttons)
  )
  element.on_pointerup(event => grips.let_go(:pointer(event.pointer_id)))
  element.on_pointercancel(event => grips.let_go(:pointer(event.pointer_id)))
  element.on_contextmenu(event => event.prevent_default())
}

fn press_pointer(grip: Grip, button: Int) {
  // A right or middle click neither pulls the thread nor takes off.
  claim if button != 0 {
    grips.held == old grips.held
      and grips.was_tapped == old grips.was_tapped
      and game.phase == old game.phase
  }

  if button == 0 { press(grip) }
}

// A mouse sends pointerdown only for its first button, and pointerup only for its last. A button
// that goes down or up in between comes as a move. `changed` is 0 if that was the main button.
// `held` has a bit for each button that's down, and the lowest is the main one's.
fn follow_buttons(grip: Grip, changed: Int, held: Int) {
  spec is_pressed = changed == 0 and held % 2 == 1 and held > 1

  // Whatever the other buttons do, the thread is held from the main one's press until its release.
  claim if held % 2 == 0 { not grips.held.has(grip) }
  claim if is_pressed and old game.phase == :flying and game.pilot is :player(_) {
    grips.held.has(grip)
  }

  claim if held % 2 == 1 and not is_pressed { grips.held == old grips.held }

  // Nothing else pulls or takes off, and a key or finger that's pulling goes on doing so.
  claim if not is_pressed {
    grips.was_tapped == old grips.was_tapped and game.phase == old game.phase
  }

  claim if old game.phase == :flying {
    every other: Grip {
      other == grip or grips.held.has(other) == (old grips.held).has(other)
    }
  }

  if held % 2 == 0 { grips.let_go(grip) } else if changed == 0 and held > 1 { press(grip) }
}

// Stray taps

// What a finger or a pen last went down on, until that becomes a click.
var touched: Element? = none

// A browser sends a tap's mousedown and click to whatever is there when the finger lifts, though
// the page may have changed under it. A mouse's clicks and a key's never stray like that.
task ignore_stray_taps {
  document.on_pointerdown(event => {
    @touched = if event.pointer_type == "mouse" { none } else { control_of(event) }
  }, capture: true)

  document.on_mousedown(event => stop_if_stray(event), capture: true)
  document.on_click(event => {
    stop_if_stray(event)
    @touched = none
  }, capture: true)
}

fn stop_if_stray(event: MouseEvent) {
  is_from_a_key = event.detail == 0
  if not is_from_a_key
      and @touched is some(control)
      and not control.is_same_node(control_of(event)) {
    event.prevent_default()
    event.stop_propagation()
  }
}

// A button and its icon are one thing to tap.
fn control_of(event: MouseEvent) -> Element? {
  target = try event.target?.as<Element>()
  target.closest("button") else target
}
