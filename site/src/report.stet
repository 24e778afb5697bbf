// The landing report.
import browser
import icons { Icon }
import widgets/dialog
import ./address
import ./game
import ./input
import ./paint/dyes { dye_of, ghost_blue }
import ./paint/map
import ./paint/pen { fresh_sheet }
import ./paint/rug
import ./results
import ./rival
import ./rules/attempt { Attempt, Seal }
import ./rules/carpet { Motif }
import ./rules/landing { OwnLanding, own_landing_of, verdict }
import ./rules/landscape { Ending }
import ./rules/skies { sky_count }
import ./words

type Figure = scrap | route

pub view Report(ending: Ending) {
  <dialog.AlertDialog
    class="report"
    aria-label="Landing report"
    on.close={game.start_over()}
    on.keydown={input.press_shortcut(event)}
  >
    <hgroup>
      <p class="eyebrow">"Landing report · {game.sky.name}"</p>
      <h2>{words.headline(ending)}</h2>
      <p class="summary">{words.summary(game.attempt)}</p>
      if game.challenge is some(challenge) {
        <p class="verdict">
          <b>{words.verdict(verdict(game.attempt, challenge))}</b>
          " {words.challenge(challenge.score())}"
        </p>
      }
      if results.standing(game.attempt, game.best) is some(standing) {
        <p class="standing">{words.standing(standing)}</p>
      }
    </hgroup>
    <Seals attempt={game.attempt}/>
    <div class="figures"><Scrap/><Route/></div>
    <footer>
      if own_landing_of(game.attempt) is some(landing) { <Invite landing={landing}/> }
      if ending == :landed {
        <button on.click={game.start_over()}>"Fly again"</button>
        <button class="primary" autofocus on.click={game.choose(game.number % sky_count + 1)}>
          "Next sky"
        </button>
      } else {
        <button on.click={game.watch_the_weaver()}>"Watch the weaver"</button>
        <button class="primary" autofocus on.click={game.start_over()}>"Fly again"</button>
      }
    </footer>
  </dialog.AlertDialog>
}

// The link is shown as well as copied, since a browser may refuse to copy it.
view Invite(landing: OwnLanding) {
  var link: Text? = none
  var status = ""

  action invite() {
    restart if running

    made = address.link_to(landing)
    @link = made
    @status = if await Clipboard.write(made) { "Copied" } else { "Copy this link" }
  }

  if @link is some(link) {
    <div class="invitation">
      <span role="status">{@status}</span>
      <input
        id="link"
        aria-label="Challenge link"
        readonly
        value={link}
        on.click={document.element("input#link").select()}
      />
    </div>
  }
  <button class="invite" on.click={invite()}>"Challenge a friend"</button>
}

view Seals(attempt: Attempt) {
  <ul class="seals">
    for seal in Seal.all {
      is_earned = attempt.has_earned(seal)
      <li class.earned={is_earned}>
        <span class="seal" role="img" aria-label={if is_earned { "Earned" } else { "Not earned" }}>
          <Icon name={if is_earned { icons.check } else { icons.minus }}/>
        </span>
        <div><b>{seal.title}</b><small>{words.seal_detail(attempt, seal)}</small></div>
      </li>
    }
  </ul>
}

view Scrap() {
  <figure>
    <figcaption>
      <b>"The scrap"</b>
      <span class="scrap-size">{words.rows_left(game.attempt.flight.carpet)}</span>
    </figcaption>
    <canvas
      class="scrap"
      role="img"
      aria-label="What's left of the carpet"
      on.mount={await paint(element, :scrap)}
    ></canvas>
  </figure>
}

view Route() {
  <figure>
    <figcaption>
      <b>"The route"</b>
      for motif in Motif.all {
        knots = game.attempt.flight.spent.count(spent => spent == motif)
        if knots > 0 {
          <span class="spent" style.border-color={dye_of(motif).thread}>
            "{words.rows(knots)} of {motif.plural}"
          </span>
        }
      }
      <span class="weavers">"the weaver's route"</span>
      if rival.shown_ghost is not none {
        <span class="ghosts" style.border-color={ghost_blue}>"the ghost's route"</span>
      }
    </figcaption>
    // The map is painted once, so it needs a new canvas when the ghost is hidden or shown.
    <canvas
      key={rival.is_hidden}
      class="route"
      role="img"
      aria-label="A map of the route flown"
      on.mount={await paint(element, :route)}
    ></canvas>
  </figure>
}

fn paint(canvas: HTMLCanvasElement, figure: Figure) {
  loop {
    _ = await Window.next_frame()
    sheet = fresh_sheet(canvas) else continue
    match figure {
      :scrap => rug.draw_scrap(sheet, game.attempt.flight.carpet)
      :route => map.draw_report(sheet, game.attempt, rival.shown_ghost)
    }

    await Window.wait_for(["resize"])
  }
}
