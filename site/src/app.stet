import browser
import ./game
import ./loom { Loom }
import ./stage { Stage }

view Page() {
  <main class="dark" on.keydown={press_key(event)} on.keyup={game.let_go(:key(event.key))}>
    <header><h1>"Flying on Loose Threads"</h1></header>
    <Stage/>
    <Loom/>
  </main>
}

// In the air, Space always pulls. Otherwise it's left to any button that has the focus.
fn press_key(event: KeyEvent) {
  is_on_button = document.active_element?.tag_name == "BUTTON"
  if event.key == " " and (game.phase is :flying | :down or not is_on_button) {
    game.press_key(event)
  }
}
