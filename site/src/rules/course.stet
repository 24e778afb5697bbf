// A course is a landscape, a pattern, and a flight which shows that the one can be crossed on the
// other.
import random
import ./carpet { Motif, most_knots }
import ./flight { Flight, flown, replay }
import ./glider { ticks_per_second }
import ./landscape { Ending, Landscape }
import ./skies { SkyNumber, sky_of }
import ./survey
import ./weaver { Draft }

const landscapes_to_try = 40
const fewest_rows = 24
const most_rows = 64

// Other files can't build or change one, so the page can only ever offer a verified course.
pub type Course {
  pub readonly sky: SkyNumber,
  pub readonly land: Landscape,
  pub readonly knots: List<Motif>,
  pub readonly pulls: List<Bool>,
  pub readonly weavers_flight: Flight,
}
  claim @weavers_flight == flown(@land, @knots, @pulls)
  claim @weavers_flight.carpet.knots == @knots
  claim @weavers_flight.ending == Ending.landed
  // Each of her ticks ended in open air, until the one that set her down on the garden.
  claim @weavers_flight.fits(@land) and @weavers_flight.glider.x >= @land.garden

// Flies the draft by the same rules as a player's flight, and accepts it only if it lands.
pub fn verified(sky: SkyNumber, land: Landscape, draft: Draft) -> Course? {
  claim (result is not none) == (replay(land, draft.knots, draft.pulls).ending == Ending.landed)
  claim if result is some(course) { course.land == land and course.knots == draft.knots }

  weavers_flight = replay(land, draft.knots, draft.pulls)
  if weavers_flight.ending != Ending.landed { return none }
  Course { sky, land, knots: draft.knots, pulls: draft.pulls, weavers_flight }
}

// Whether it still lands if every pull comes a quarter of a second early, or as much late.
fn Course.is_forgiving(self) -> Bool {
  slip = min(ticks_per_second / 4, @pulls.size)
  glide_in = List.filled(10 * ticks_per_second, false)
  early = @pulls[slip..] + glide_in
  late = List.filled(slip, false) + @pulls + glide_in
  [early, late].all(pulls => replay(@land, @knots, pulls).ending == Ending.landed)
}

// Weaves the shortest carpet that the weaver can land. If there's none, she tries other ground.
pub fn weave(number: SkyNumber) -> Course {
  claim result.sky == number and result.knots.size <= most_knots

  sky = sky_of(number)
  var rng = random.new(number)
  for _ in 0..landscapes_to_try {
    land = survey.lay_out(sky.features, edit rng)
    for rows in fewest_rows..=most_rows by 4 {
      draft = weaver.propose(land, rows, sky.decoys, edit rng) else continue
      if verified(number, land, draft) is some(course) and course.is_forgiving() { return course }
    }
  }

  panic("every sky can be woven, as course.tests shows by weaving them all")
}
