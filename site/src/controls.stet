// What the toolbar's buttons and the shortcut keys do, and which dialog they've opened.
import widgets/shortcuts
import ./game
import ./rival
import ./sound

pub type Action = pause | start_over | take_the_thread | skies | ghost | mute | help
pub type Dialog = atlas | help

pub const commands: List<shortcuts.Command<Action>> = [
  shortcuts.Command { id: Action.pause, label: "Pause, or fly on", keys: "p" },
  shortcuts.Command { id: Action.start_over, label: "Start over", keys: "r" },
  shortcuts.Command { id: Action.take_the_thread, label: "Take the thread", keys: "t" },
  shortcuts.Command { id: Action.skies, label: "Choose a sky", keys: "s" },
  shortcuts.Command { id: Action.ghost, label: "Hide or show the ghost", keys: "g" },
  shortcuts.Command { id: Action.mute, label: "Mute or unmute", keys: "m" },
  shortcuts.Command { id: Action.help, label: "How to fly", keys: "h" },
]

pub var dialog: Dialog? = none

pub fn run(chosen: Action) {
  match chosen {
    :pause => if game.phase == :paused { game.fly_on() } else { game.pause() }
    :start_over => {
      game.start_over()
      Window.focus("fly")
    }
    :take_the_thread => if game.take_the_thread() { Window.focus("fly") }
    :skies => open(:atlas)
    :ghost => rival.toggle()
    :mute => sound.toggle()
    :help => open(:help)
  }
}

fn open(chosen: Dialog) {
  game.pause()
  @dialog = chosen
}

// The focus goes to the button that flies, so that Space doesn't open the dialog again.
pub fn close_dialog() {
  @dialog = none
  if game.phase is :ready | :paused { Window.focus("fly") }
}
