import browser
import widgets/dialog
import widgets/shortcuts
import ./controls
import ./paint/pen { fresh_sheet }
import ./paint/tiles
import ./rules/carpet { Motif }

table lesson_on(motif: Motif) -> (Str, Str) {
  :bird  => ("Birds give lift.", "Save them for cliffs. The air is too thin to climb very high.")
  :arrow => ("Arrows give speed.", "They carry you through the headwinds over lakes.")
  :ward  => ("Knots give shelter.", "A row keeps off any wind for about a second, even warm air.")
  :plain => ("Plain wool gives nothing.", "Burn through it early, to reach the stripe behind it.")
}

pub view Help(on.close) {
  <dialog.Dialog class="help" aria-label="Instructions" on.close={on.close()}>
    <h2 tabindex="-1" autofocus>"How to fly"</h2>
    <p>
      "Hold " <kbd>"Space"</kbd> ", the gold button or the sky itself to pull the loose thread. "
      "The carpet unravels from the back, and each row releases its magic once. "
      "The less carpet is left, the faster it sinks."
    </p>
    <ul>
      for motif in Motif.all {
        (gift, advice) = lesson_on(motif)
        <li>
          <canvas aria-hidden="true" on.mount={await paint_swatch(element, motif)}></canvas>
          <span><b>{gift}</b>" {advice}"</span>
        </li>
      }
    </ul>
    <p>
      "The white dots show where you'd glide with no more pulling. "
      "The lanterns hang along the weaver's own route. "
      "Land in the garden, light them all, and keep as much carpet as she did to earn three seals."
    </p>
    <p>
      <b>"Practice the hard part."</b>
      "While you watch the weaver or a challenge, “Take the thread” or " <kbd>"T"</kbd>
      " pauses the flight and hands it to you, just as it is. "
      "Only a flight that's yours from take-off saves its seals, becomes your best, "
      "counts in a challenge or can be sent as one."
    </p>
    <p>
      <b>"Race your best."</b>
      "Your best landing in each sky is kept: most seals, then most carpet, then least time. "
      "It flies beside you as a see-through ghost, which can't touch you or light a lantern. "
      <kbd>"G"</kbd> " or the ghost button hides or shows it."
    </p>
    <p>
      <b>"Challenge a friend."</b>
      "The report of your own landing gives you a link to that flight. "
      "Whoever opens it can watch it, and races it as their ghost until they choose a sky. "
      "The better landing wins, and a crash loses."
    </p>
    <p>
      <b>"Collect the skies."</b>
      "Skies lists the ones that you've landed, with all your seals, and opens any by its number."
    </p>
    <shortcuts.Sheet class="keys" commands={controls.commands}/>
    <footer><button class="primary" on.click={on.close()}>"Close"</button></footer>
  </dialog.Dialog>
}

fn paint_swatch(canvas: HTMLCanvasElement, motif: Motif) {
  _ = await Window.next_frame()
  sheet = fresh_sheet(canvas) else return
  tiles.draw(sheet.pen, motif, 0.0, 0.0, sheet.width)
}
