// The sky, and what's laid over it.
import browser
import ./clock
import ./controls
import ./game
import ./input
import ./motion
import ./paint/map
import ./paint/pen { fresh_sheet }
import ./paint/scene
import ./paint/shot { hour_of }
import ./rival
import ./words

pub view Stage() {
  <section class="stage">
    <canvas
      class="sky"
      role="img"
      aria-label={
        if rival.shown_ghost is none {
          "The carpet and the sky ahead"
        } else {
          "The carpet, the ghost and the sky ahead"
        }
      }
      on.mount={
        input.hold_thread_by(element)
        await paint_sky(element)
      }
    ></canvas>
    <canvas
      class="progress"
      role="img"
      aria-label="A map of the whole course"
      on.mount={await paint_progress(element)}
    ></canvas>
    match game.phase {
      :ready => <Briefing/>
      :paused => <Paused/>
      :flying | :down => if game.pilot.is_watched() { <Watching/> }
      :reported => {}
    }
  </section>
}

fn paint_sky(canvas: HTMLCanvasElement) {
  loop {
    seconds = await motion.next_frame()
    sheet = fresh_sheet(canvas) else continue
    scene.draw(
      sheet,
      game.attempt,
      rival.shown_ghost,
      hour_of(game.number),
      game.is_pulling,
      seconds,
      clock.lag,
    )
  }
}

fn paint_progress(canvas: HTMLCanvasElement) {
  loop {
    _ = await Window.next_frame()
    sheet = fresh_sheet(canvas) else continue
    map.draw_progress(sheet, game.attempt, rival.shown_ghost)
  }
}

view Briefing() {
  has_challenge = game.challenge is not none or game.is_challenge_unusable

  <div
    class="notice briefing"
    class.with-challenge={has_challenge}
    class.with-results={has_challenge or game.best is not none}
  >
    <p class="eyebrow">"Test flight {game.number}"</p>
    <h2>{game.sky.name}</h2>
    <p>{game.sky.advice}</p>
    if game.challenge is some(challenge) {
      <p class="challenge">{words.challenge(challenge.score())}</p>
    }
    if game.is_challenge_unusable {
      <p class="challenge" role="alert">"The challenge in this link couldn't be used."</p>
    }
    if game.best is some(best) { <p class="best">{words.your_best(best.score())}</p> }
    <p class="hint">
      <small>
        "Hold " <kbd>"Space"</kbd> " or the gold button to unravel the carpet. Reach the garden."
      </small>
    </p>
    <div class="choices">
      <button id="fly" class="primary" autofocus on.click={game.fly_on()}>"Take off"</button>
      if game.challenge is not none {
        <button on.click={game.watch_the_challenge()}>"Watch the challenge"</button>
      }
      <button on.click={game.watch_the_weaver()}>"Watch the weaver"</button>
    </div>
  </div>
}

view Paused() {
  <div class="notice banner">
    <h2>"Paused"</h2>
    <button id="fly" class="primary" autofocus on.click={game.fly_on()}>"Fly on"</button>
  </div>
}

view Watching() {
  <div class="notice banner watching">
    if game.pilot == :weaver {
      <p>"This is the flight that your carpet was woven from."</p>
    } else {
      <p>"This is the flight that you've been challenged to beat."</p>
    }
    <div class="choices">
      <button on.click={game.start_over()}>"Let me try"</button>
      <button disabled={game.phase == :down} on.click={controls.run(:take_the_thread)}>
        "Take the thread"
      </button>
    </div>
  </div>
}
