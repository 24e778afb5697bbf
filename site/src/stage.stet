// The sky, and what's laid over it.
import browser
import ./game
import ./paint/pen { fresh_sheet }
import ./paint/scene
import ./paint/shot { hour_of }

pub view Stage() {
  <section class="stage">
    <canvas
      class="sky"
      role="img"
      aria-label="The carpet and the sky ahead"
      on.mount={await paint_sky(element)}
    ></canvas>
    match game.phase {
      :ready | :down => <Briefing/>
      :paused => <Paused/>
      :flying => {}
    }
  </section>
}

fn paint_sky(canvas: HTMLCanvasElement) {
  loop {
    now = await Window.next_frame()
    sheet = fresh_sheet(canvas) else continue
    scene.draw(sheet, game.attempt, hour_of(game.number), game.is_pulling, now / 1000.0)
  }
}

view Briefing() {
  <div class="notice">
    <p class="eyebrow">"Test flight {game.number}"</p>
    <h2>{game.sky.name}</h2>
    <p>{game.sky.advice}</p>
    <button class="primary" autofocus on.click={game.take_off()}>"Take off"</button>
  </div>
}

view Paused() {
  <div class="notice">
    <h2>"Paused"</h2>
    <button class="primary" autofocus on.click={game.resume()}>"Fly on"</button>
  </div>
}
