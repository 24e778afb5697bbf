// How the page puts a flight into words.
import ./bests { Standing }
import ./rules/attempt { Attempt, Seal, lantern_count }
import ./rules/carpet { Carpet, Motif, knots_per_row }
import ./rules/glider { cruising_speed, sink_rate, thin_air, ticks_per_second }
import ./rules/landing { Verdict, landing_of }
import ./rules/landscape { Ending }
import ./rules/score { Score }

// The page counts in rows, since to a player "knots" are the motif that gives shelter.
fn in_rows(knots: Int) -> Text {
  (F64(knots) / F64(knots_per_row)).to_fixed(if knots % knots_per_row == 0 { 0 } else { 1 })
}

pub fn rows(knots: Int) -> Text {
  if knots == knots_per_row { "1 row" } else { "{in_rows(knots)} rows" }
}

pub fn rows_left(carpet: Carpet) -> Text { "{in_rows(carpet.area())} of {rows(carpet.knots.size)}" }

pub fn stripe(carpet: Carpet) -> Text {
  motif = carpet.next_knot() else return "Nothing left"
  "{rows(carpet.left_in_stripe())} of {motif.plural}"
}

// How far the carpet goes forward for each span that it sinks, in still air.
pub fn glide(carpet: Carpet) -> Text {
  "{(F64(cruising_speed) / F64(sink_rate(carpet.area()))).to_fixed(1)} to 1"
}

pub fn outlook(attempt: Attempt) -> Text {
  spec land = attempt.course.land
  spec is_past_all = every feature in land.features { feature.to <= attempt.flight.glider.x }

  // Whoever does as the gauge says lands.
  claim if result == "Garden: glide in" { attempt.flight.lands_unpulled(land) }

  claim if attempt.flight.glider.y > thin_air {
    result == "Thin air: too high"
  } else if is_past_all {
    result
      == if attempt.flight.lands_unpulled(land) { "Garden: glide in" } else { "Garden: too low" }
  }

  glider = attempt.flight.glider
  if glider.y > thin_air { return "Thin air: too high" }
  if attempt.course.land.feature_ahead(glider.x) is some(feature) {
    return "{feature.kind.title}: {feature.kind.answer?.plural else "glide"}"
  }

  if attempt.flight.would_glide_in(attempt.course.land) {
    "Garden: glide in"
  } else {
    "Garden: too low"
  }
}

pub table headline(ending: Ending) -> Str {
  :landed     => "Safely down in the garden"
  :fell_short => "Down in the sand"
  :splashed   => "Into the lake"
  :hit_cliff  => "Stopped by a cliff"
  :hit_isle   => "Snagged on a floating isle"
}

fn seconds(ticks: Int, decimals: Int) -> Text {
  "{(F64(ticks) / F64(ticks_per_second)).to_fixed(decimals)} seconds"
}

pub fn result_of(score: Score) -> Text {
  "{score.seals.with_noun("seal", "seals")}, {rows(score.area)} left, {seconds(score.ticks, 2)}"
}

pub fn your_best(score: Score) -> Text { "Your best: {result_of(score)}" }

pub fn standing(place: Standing) -> Text {
  not_saved = "You took the thread, so this isn't saved."
  match place {
    :new_best => "New best"
    :behind(best) => your_best(best)
    :practice(some(best)) => "{not_saved} {your_best(best)}"
    :practice(none) => not_saved
  }
}

pub fn challenge(score: Score) -> Text { "The challenge: {result_of(score)}" }

pub table verdict(outcome: Verdict) -> Str {
  :won      => "You won!"
  :tied     => "You tied."
  :lost     => "You lost."
  :practice => "Practice doesn't count."
}

pub fn summary(attempt: Attempt) -> Text {
  match landing_of(attempt) {
    some(landing) => "{result_of(landing.score())}. {remark(attempt)}"
    none => "{seconds(attempt.flight.ticks(), 1)} in the air. {remark(attempt)}"
  }
}

// What to try next time.
fn remark(attempt: Attempt) -> Text {
  flight = attempt.flight
  if attempt.seal_count() == Seal.all.size { return "Not a thread out of place." }
  if flight.ending == Ending.landed { return "The carpet passes its test." }
  if flight.ending == Ending.hit_isle { return "Keep your birds until you're past its tip." }
  next = flight.carpet.next_knot() else return "With no carpet left, there's nothing to glide on."
  needed = attempt.course.land.feature_at(flight.glider.x)?.kind.answer
    else return "Birds take a moment to lift, so pull them in good time."
  advice(needed, next)
}

// `needed` would have got the carpet past what stopped it, and `next` was on the thread.
table advice(needed: Motif, next: Motif) -> Text {
  :bird  | :bird  => "Pull the birds in good time. They were on the thread."
  :arrow | :arrow => "Pull the arrows as you reach the lake. They were on the thread."
  :ward  | :ward  => "Pull the knots just before the rain. They were on the thread."
  _      | :bird  => "Birds were on the thread, where {needed.plural} were needed."
  _      | :arrow => "Arrows were on the thread, where {needed.plural} were needed."
  _      | :ward  => "Knots were on the thread, where {needed.plural} were needed."
  _      | :plain => "Plain wool was on the thread, where {needed.plural} were needed."
}

pub fn seal_detail(attempt: Attempt, seal: Seal) -> Text {
  match seal {
    :landing => "{attempt.percent_flown()}% of the way"
    :lanterns => "{attempt.lanterns_lit()} of {lantern_count} lit"
    :thrift => "She landed with {rows(attempt.course.weavers_flight.carpet.area())}"
  }
}

expect [0, 3, 5, 12, 15].map(rows) == ["0 rows", "0.6 rows", "1 row", "2.4 rows", "3 rows"]
expect stripe(Carpet([])) == "Nothing left" and glide(Carpet([])) == "0.9 to 1"
