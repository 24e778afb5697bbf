// The dialog in which a sky is chosen.
import icons { Icon }
import widgets/dialog
import ./game
import ./logbook
import ./paint/shot { hour_of }
import ./rules/attempt { Seal }
import ./rules/skies { SkyNumber, lessons, sky_count, sky_of }

pub view Atlas(on.close) {
  fn choose(number: SkyNumber) {
    game.choose(number)
    on.close()
  }

  <dialog.Dialog class="atlas" aria-label="Skies" on.close={on.close()}>
    <h2>"Choose a sky"</h2>
    <div class="skies">
      for number in 1..=lessons.size { <SkyCard number={number} on.choose={choose(number)}/> }
    </div>
    <p>
      "Beyond these lie {sky_count - lessons.size} wild skies. "
      "Each has its own address, so a friend can fly the same one."
    </p>
    <footer>
      <button on.click={on.close()}>"Close"</button>
      <button class="primary" on.click={choose(sky_count - Random.below(sky_count - lessons.size))}>
        <Icon name={icons.dices}/>"Fly a wild sky"
      </button>
    </footer>
  </dialog.Dialog>
}

view SkyCard(number: SkyNumber, on.choose) {
  live hour = hour_of(number)
  live seals = logbook.best(number)

  <button
    class="plain sky-card"
    aria-label="{sky_of(number).name}, {@seals} of {Seal.all.size} seals"
    autofocus={number == game.number}
    style.--zenith={@hour.zenith}
    style.--sky={@hour.sky}
    style.--horizon={@hour.horizon}
    on.click={on.choose()}
  >
    <b>"{number}. {sky_of(number).name}"</b>
    <span class="pips">
      for pip in 0..Seal.all.size { <span class.won={pip < @seals}></span> }
    </span>
  </button>
}
