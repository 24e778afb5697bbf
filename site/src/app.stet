import ./game
import ./stage { Stage }

view Page() {
  <main class="dark" on.keydown={press_key(event)} on.keyup={game.let_go(:key(event.key))}>
    <header><h1>"Flying on Loose Threads"</h1></header>
    <Stage/>
    <p class="knots">"{game.attempt.flight.carpet.area()} knots"</p>
  </main>
}

fn press_key(event: KeyEvent) {
  if event.key == " " and game.phase == :flying {
    event.prevent_default()
    game.grip(:key(event.key))
  }
}
