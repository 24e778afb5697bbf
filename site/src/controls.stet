// What the toolbar and the keyboard can do, apart from pulling the thread.
import browser
import widgets/shortcuts
import ./game
import ./sound

pub type Action = pause | start_over | take_the_thread | skies | ghost | mute | help
pub type Dialog = atlas | help

pub const commands: List<shortcuts.Command<Action>> = [
  shortcuts.Command { id: Action.pause, label: "Pause, or fly on", keys: "p" },
  shortcuts.Command { id: Action.start_over, label: "Start over", keys: "r" },
  shortcuts.Command { id: Action.take_the_thread, label: "Take the thread", keys: "t" },
  shortcuts.Command { id: Action.skies, label: "Choose a sky", keys: "s" },
  shortcuts.Command { id: Action.ghost, label: "Hide or show the ghost", keys: "g" },
  shortcuts.Command { id: Action.mute, label: "Mute or unmute", keys: "m" },
  shortcuts.Command { id: Action.help, label: "How to fly", keys: "h" },
]

pub var dialog: Dialog? = none
var listener = shortcuts.Listener()

pub fn press_shortcut(event: KeyEvent) {
  if not event.repeat and @listener.press(event, commands) is some(chosen) { run(chosen) }
}

pub fn run(chosen: Action) {
  match chosen {
    :pause => if game.phase == :paused { game.fly_on() } else { game.pause() }
    :start_over => {
      game.start_over()
      Window.focus("fly")
    }
    :take_the_thread => if game.take_the_thread() { Window.focus("fly") }
    :skies => open(:atlas)
    :ghost => game.toggle_ghost()
    :mute => sound.toggle()
    :help => open(:help)
  }
}

fn open(chosen: Dialog) {
  game.pause()
  @dialog = chosen
}

// The focus goes to the button that flies, so that Space doesn't open the dialog again.
pub fn close_dialog() {
  @dialog = none
  if game.phase is :ready | :paused { Window.focus("fly") }
}

// A key that's still held mustn't press a button that the focus has moved to. This listens on the
// document, since a dialog keeps its keys from the page's handlers.
task ignore_held_keys {
  document.on_keydown(event => {
    is_on_a_button = document.active_element?.tag_name == "BUTTON"
    if event.repeat and event.key is " " | "Enter" and is_on_a_button { event.prevent_default() }
  }, capture: true)
}

// What a finger or a pen last went down on, until that becomes a click.
var touched: Element? = none

// A browser sends a tap's mousedown and click to whatever is there when the finger lifts, though
// the page may have changed under it. A mouse's clicks and a key's never stray like that.
task ignore_stray_taps {
  document.on_pointerdown(event => {
    @touched = if event.pointer_type == "mouse" { none } else { control_of(event) }
  }, capture: true)

  document.on_mousedown(event => stop_if_stray(event), capture: true)
  document.on_click(event => {
    stop_if_stray(event)
    @touched = none
  }, capture: true)
}

fn stop_if_stray(event: MouseEvent) {
  is_from_a_key = event.detail == 0
  if not is_from_a_key
      and @touched is some(control)
      and not control.is_same_node(control_of(event)) {
    event.prevent_default()
    event.stop_propagation()
  }
}

// A button and its icon are one thing to tap.
fn control_of(event: MouseEvent) -> Element? {
  target = try event.target?.as<Element>()
  target.closest("button") else target
}
