// How the page puts a flight into words.
import ./rules/attempt { Attempt }
import ./rules/carpet { Carpet, knots_per_row }
import ./rules/glider { cruising_speed, sink_rate, thin_air }

// The page counts in rows, since to a player "knots" are the motif that gives shelter.
fn in_rows(knots: Int) -> Text {
  (F64(knots) / F64(knots_per_row)).to_fixed(if knots % knots_per_row == 0 { 0 } else { 1 })
}

pub fn rows(knots: Int) -> Text {
  if knots == knots_per_row { "1 row" } else { "{in_rows(knots)} rows" }
}

pub fn rows_left(carpet: Carpet) -> Text { "{in_rows(carpet.area())} of {rows(carpet.knots.size)}" }

pub fn stripe(carpet: Carpet) -> Text {
  motif = carpet.next_knot() else return "Nothing left"
  "{rows(carpet.left_in_stripe())} of {motif.plural}"
}

// How far the carpet goes forward for each span that it sinks, in still air.
pub fn glide(carpet: Carpet) -> Text {
  "{(F64(cruising_speed) / F64(sink_rate(carpet.area()))).to_fixed(1)} to 1"
}

pub fn outlook(attempt: Attempt) -> Text {
  glider = attempt.flight.glider
  if glider.y > thin_air { return "Thin air: too high" }
  feature = attempt.course.land.feature_ahead(glider.x) else return "Garden: glide in"
  "{feature.kind.title}: {feature.kind.answer?.plural else "glide"}"
}

expect [0, 3, 5, 12, 15].map(rows) == ["0 rows", "0.6 rows", "1 row", "2.4 rows", "3 rows"]
expect stripe(Carpet([])) == "Nothing left" and glide(Carpet([])) == "0.9 to 1"
