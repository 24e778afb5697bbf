// The weaver flies a landscape on a blank carpet, and decides what each row is as she spends it.
// She only proposes a pattern. course.stet flies it again before anyone is given it.
import random { Rng }
import ./carpet { Motif, knots_per_row }
import ./flight { launch, ticks_per_knot }
import ./glider { Glider, Wind, span, ticks_per_second }
import ./landscape { Ending, Kind, Landscape }

const longest_flight = 90 * ticks_per_second
const shortest_stripe = 2
const fewest_decoys = 2

// She leaves this much room for error, since a person has to be able to follow her.
const clearance = 60 * span
const squall_margin = 50 * span

// The rows that she doesn't spend are woven from these, and can get a player out of trouble.
const spare_rows: List<Motif> = [:plain, :bird, :bird, :arrow, :ward, :arrow, :bird, :bird, :plain]

// `pulls` says, for each tick of her flight, whether she held the thread.
pub data Draft { knots: List<Motif> = [], pulls: List<Bool> = [] }

type Trial { draft: Draft = Draft {}, glider: Glider = launch, area: Size, ending: Ending? = none }

// In calm air she sometimes burns a stripe of one of the `decoys`, which a player then has to burn
// too. It's none if she doesn't land with all the spare rows left, or burns too few decoys.
pub fn propose(land: Landscape, rows: Size, decoys: [Motif], edit rng: Rng) -> Draft? {
  claim if result is some(draft) { draft.knots.size == rows * knots_per_row }

  var trial = Trial { area: rows * knots_per_row }, may_burn_decoy = false, decoys_burned = 0
  while trial.ending is none and trial.draft.pulls.size < longest_flight {
    if needed_motif(land, trial.glider, trial.area) is some(motif) {
      trial.spend_stripe(land, motif)
      may_burn_decoy = rng.below(2) == 0
    } else if may_burn_decoy and is_calm(land, trial.glider) and rng.choice(decoys) is some(decoy) {
      trial.spend_stripe(land, decoy)
      may_burn_decoy = false
      decoys_burned += 1
    } else {
      trial.fly_on(land, false)
    }

    if trial.area < spare_rows.size * knots_per_row { return none }
  }

  if trial.ending != Ending.landed { return none }
  if not decoys.is_empty() and decoys_burned < fewest_decoys { return none }
  for knot in 0..trial.area {
    trial.draft.knots.push(spare_rows[knot / knots_per_row % spare_rows.size])
  }

  trial.draft
}

// Starts a stripe, or adds a row to the one that she's in the middle of pulling.
fn Trial.spend_stripe(edit self, land: Landscape, motif: Motif) {
  is_under_way = @draft.pulls.last() == true and @draft.knots.last() == motif
  rows = if is_under_way { 1 } else { shortest_stripe }
  for _ in 0..min(rows * knots_per_row, @area) {
    @draft.knots.push(motif)
    @area -= 1
    @glider = @glider.given(motif)
    @fly_on(land, true)
  }
}

// Flies for as long as one knot takes.
fn Trial.fly_on(edit self, land: Landscape, is_pulling: Bool) {
  for _ in 0..ticks_per_knot {
    if @ending is not none { return }
    @draft.pulls.push(is_pulling)
    @glider = @glider.drifted(land.wind_at(@glider.x), @area)
    @ending = land.ending_at(@glider.x, @glider.y)
  }
}

// She looks at where she'd be after gliding for half a second.
fn needed_motif(land: Landscape, glider: Glider, area: Size) -> Motif? {
  var soon = glider
  for _ in 0..ticks_per_second / 2 { soon = soon.drifted(land.wind_at(soon.x), area) }

  is_stormy = is_in(land, :squall, soon.x) or is_in(land, :squall, soon.x - squall_margin)
  if is_stormy and soon.shelter == 0 { return Motif.ward }
  if soon.y < safe_height(land, soon.x) { return Motif.bird }
  if is_in(land, :headwind, glider.x) and is_in(land, :headwind, soon.x) { return Motif.arrow }
  none
}

// The lowest that she can be at x, and still climb over all the ground ahead without hurrying.
fn safe_height(land: Landscape, x: Int) -> Int {
  var height = 0
  for ahead in 0..min(480 * span, land.garden - x) by 20 * span {
    height = max(height, land.ground_at(x + ahead) + clearance - ahead * 3 / 4)
  }

  height
}

fn is_in(land: Landscape, kind: Kind, x: Int) -> Bool { land.feature_at(x)?.kind == kind }

fn is_calm(land: Landscape, glider: Glider) -> Bool {
  next = land.feature_ahead(glider.x) else return false
  next.from - glider.x > 240 * span
}
