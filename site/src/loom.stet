// The strip under the sky, with the pattern, the gauges and the button that pulls the thread.
import browser
import ./game
import ./input
import ./motion
import ./paint/pen { fresh_sheet }
import ./paint/rug
import ./words

pub view Loom() {
  live carpet = game.attempt.flight.carpet

  <section class="loom">
    <canvas
      class="pattern"
      role="img"
      aria-label="The carpet's pattern"
      on.mount={await paint_pattern(element)}
    ></canvas>
    <dl class="gauges">
      <div><dt>"On the thread"</dt><dd class="stripe">{words.stripe(@carpet)}</dd></div>
      <div><dt>"In the sky"</dt><dd class="outlook">{words.outlook(game.attempt)}</dd></div>
    </dl>
    <PullButton/>
    <dl class="gauges">
      <div><dt>"Carpet left"</dt><dd class="left">{words.rows_left(@carpet)}</dd></div>
      <div><dt>"Glide"</dt><dd class="glide">{words.glide(@carpet)}</dd></div>
    </dl>
  </section>
}

view PullButton() {
  <button
    id="pull"
    class="pull primary"
    class.held={game.is_pulling}
    on.mount={input.hold_thread_by(element)}
  >
    "Hold to pull"
  </button>
}

fn paint_pattern(canvas: HTMLCanvasElement) {
  loop {
    seconds = await motion.next_frame()
    sheet = fresh_sheet(canvas) else continue
    rug.draw_pattern(sheet, game.attempt.flight.carpet, seconds)
  }
}
