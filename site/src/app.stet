import icons { Icon }
import widgets/tooltips
import ./address
import ./atlas { Atlas }
import ./bests
import ./controls { Action }
import ./game
import ./help { Help }
import ./input
import ./logbook
import ./loom { Loom }
import ./report { Report }
import ./rival
import ./rules/landing { Landing }
import ./sound
import ./stage { Stage }

// The logbook is only ever told what the player's own flight has earned, in the sky that it flew.
claim before logbook.record(sky, seals) {
  game.attempt.pilot == :player(:from_take_off)
    and sky == game.attempt.course.sky
    and seals == game.attempt.seal_count()
}

// Nor is any flight offered as a best but the one that the player has just flown.
claim before bests.offer(landing) {
  game.attempt.pilot == :player(:from_take_off) and landing.attempt == game.attempt
}

// A friend is only ever sent a flight that was the player's from take-off, which is what an
// `OwnLanding` has to go on meaning. Apart from a best, no other flight is even written down.
claim before address.link_to(landing) { landing.attempt.pilot == :player(:from_take_off) }
claim never uses Landing.code except [address.link_to, bests.offer]

view Page() {
  <main class="dark" on.keydown={input.press_key(event)} on.keyup={input.release_key(event)}>
    <Toolbar/>
    <Stage/>
    <Loom/>
    match controls.dialog {
      some(:atlas) => <Atlas on.close={controls.close_dialog()}/>
      some(:help) => <Help on.close={controls.close_dialog()}/>
      none => if game.phase == :reported and game.attempt.flight.ending is some(ending) {
        <Report ending={ending}/>
      }
    }
    <tooltips.Tooltips/>
  </main>
}

view Toolbar() {
  <header class="toolbar">
    <h1>"Flying on Loose Threads"</h1>
    <button class="ghost" on.click={controls.run(:skies)}><Icon name={icons.map}/>"Skies"</button>
    <Tool does={:pause} label="Pause" icon={icons.pause} disabled={game.phase != :flying}/>
    <Tool does={:start_over} label="Start over" icon={icons.rotate_ccw}/>
    <Tool
      does={:ghost}
      label={if rival.is_hidden { "Show the ghost" } else { "Hide the ghost" }}
      icon={if rival.is_hidden { icons.eye_off } else { icons.ghost }}
    />
    <Tool
      does={:mute}
      label={if sound.is_muted { "Unmute" } else { "Mute" }}
      icon={if sound.is_muted { icons.volume_x } else { icons.volume_2 }}
    />
    <Tool does={:help} label="How to fly" icon={icons.circle_question_mark}/>
  </header>
}

view Tool(does: Action, label: Str, icon: icons.Drawing, ...button) {
  <button class="ghost icon" aria-label={label} data-tip={label} on.click={controls.run(does)} ...>
    <Icon name={icon}/>
  </button>
}
