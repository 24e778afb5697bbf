import browser
import icons { Icon }
import ./atlas { Atlas }
import ./game
import ./loom { Loom }
import ./sound
import ./stage { Stage }

var shows_atlas = false

fn open_atlas() {
  game.pause()
  @shows_atlas = true
}

// The focus goes to the button that flies, so that Space doesn't open the dialog again.
fn close_atlas() {
  @shows_atlas = false
  Window.focus("fly")
}

view Page() {
  <main class="dark" on.keydown={press_key(event)} on.keyup={game.let_go(:key(event.key))}>
    <header>
      <h1>"Flying on Loose Threads"</h1>
      <button class="ghost" on.click={open_atlas()}><Icon name={icons.map}/>"Skies"</button>
      <button
        class="ghost icon"
        aria-label={if sound.is_muted { "Unmute" } else { "Mute" }}
        on.click={sound.toggle()}
      >
        <Icon name={if sound.is_muted { icons.volume_x } else { icons.volume_2 }}/>
      </button>
    </header>
    <Stage/>
    <Loom/>
    if @shows_atlas { <Atlas on.close={close_atlas()}/> }
  </main>
}

// In the air, Space always pulls. Otherwise it's left to any button that has the focus.
fn press_key(event: KeyEvent) {
  is_on_button = document.active_element?.tag_name == "BUTTON"
  if event.key == " " and (game.phase is :flying | :down or not is_on_button) {
    game.press_key(event)
  }
}
