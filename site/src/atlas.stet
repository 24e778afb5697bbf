// The dialog in which a sky is chosen.
import fields { Fields }
import icons { Icon }
import extra/data_table
import widgets/dialog
import ./game
import ./logbook
import ./paint/shot { hour_of }
import ./rules/attempt { Seal }
import ./rules/skies { SkyNumber, lessons, sky_count, sky_of }

data WildSky { number: SkyNumber, name: Text, seals: Int }
WildSky is Fields

pub view Atlas(on.close) {
  live landed = logbook.landed()
  live wild_skies = @landed
    .filter(number => number > lessons.size)
    .map(number => WildSky { number, name: sky_of(number).name, seals: logbook.seals_in(number) })

  fn choose(number: SkyNumber) {
    game.choose(number)
    on.close()
  }

  <dialog.Dialog class="atlas" aria-label="Skies" on.close={on.close()}>
    <hgroup>
      <h2>"Choose a sky"</h2>
      <p class="total">
        "{@landed.sum(sky => logbook.seals_in(sky)).with_noun("seal", "seals")} in all"
      </p>
    </hgroup>
    <div class="skies">
      for number in 1..=lessons.size { <SkyCard number={number} on.choose={choose(number)}/> }
    </div>
    <p>
      "Beyond these lie {sky_count - lessons.size} wild skies. "
      "Each has its own address, so a friend can fly the same one."
    </p>
    <NumberForm on.choose={choose(value)}/>
    if not @wild_skies.is_empty() {
      <WildSkies skies={@wild_skies} on.choose={choose(value)}/>
    }
    <footer>
      <button on.click={on.close()}>"Close"</button>
      <button class="primary" on.click={choose(sky_count - Random.below(sky_count - lessons.size))}>
        <Icon name={icons.dices}/>"Fly a wild sky"
      </button>
    </footer>
  </dialog.Dialog>
}

view SkyCard(number: SkyNumber, on.choose) {
  live hour = hour_of(number)
  live seals = logbook.seals_in(number)

  <button
    class="plain sky-card"
    aria-label="{sky_of(number).name}, {@seals} of {Seal.all.size} seals"
    autofocus={number == game.number}
    style.--zenith={@hour.zenith}
    style.--sky={@hour.sky}
    style.--horizon={@hour.horizon}
    on.click={on.choose()}
  >
    <b>"{number}. {sky_of(number).name}"</b>
    <Pips seals={@seals}/>
  </button>
}

view Pips(seals: Int) {
  <span class="pips" role="img" aria-label="{seals} of {Seal.all.size} seals">
    for pip in 0..Seal.all.size { <span class.won={pip < seals}></span> }
  </span>
}

view NumberForm(on.choose: SkyNumber) {
  var typed = ""
  var is_refused = false

  fn submit() {
    match sky_numbered(@typed) {
      some(number) => on.choose(number)
      none => {
        @is_refused = true
        Window.scroll_into_view("refusal")
      }
    }
  }

  <form class="by-number" on.submit={submit()}>
    <label for="sky-number">"Sky number"</label>
    <input
      id="sky-number"
      inputmode="numeric"
      autocomplete="off"
      value={edit @typed}
      on.input={@is_refused = false}
    />
    <button>"Go"</button>
    if @is_refused {
      <p id="refusal" role="alert">"Enter a whole number from 1 to {sky_count}."</p>
    }
  </form>
}

fn sky_numbered(typed: Str) -> SkyNumber? { SkyNumber.of(try typed.trim().parse_digits(10)) }

view WildSkies(skies: List<WildSky>, on.choose: SkyNumber) {
  live columns = [
    data_table.column("number", "Sky", sortable: false, width: 48),
    data_table.column("name", "Name", sortable: false),
    data_table.column("seals", "Seals", sortable: false, width: 72),
  ]
  live table = data_table.table(skies, sky => "{sky.number}", @columns, is_paged: false)

  <data_table.Table table={@table} label="Wild skies that you've landed" class="wild" cards={false}>
    view cell(sky, field) {
      match field {
        "name" => <button class="link" on.click={on.choose(sky.number)}>{sky.name}</button>
        "seals" => <Pips seals={sky.seals}/>
        else => "{sky.number}"
      }
    }
  </data_table.Table>
}

expect ["1", " 42 ", "999"].map(sky_numbered) == [1, 42, 999]

expect ["", "0", "1000", "4.5", "-1", "1e2", "4 2", "9".repeat(30)].all(
  typed => sky_numbered(typed) is none
)
